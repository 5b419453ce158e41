// The shoes that are waiting, each with its own choice of sole, and the last month's callers.
import ./calendar
import ./commissions_tab { Progress }
import ./diary
import ./forecast
import ./queue { Job }
import ./session
import ./soles { Grade, Sole }
import ./walker_card { PersonLink }
import ./words { dollars, make_class }

const diary_lines = 6

pub view BenchTab() {
  live jobs = session.town.jobs()
  live hours = session.town.hours_of_work()

  <header class="heading">
    <h3>"On the bench"</h3>
    <span id="workload">
      "{@hours.with_noun("hour", "hours")} of work, at {session.town.shop.hours_a_day()} a day"
    </span>
  </header>
  <div class="jobs" tabindex="-1">
    if @jobs.is_empty() {
      <ClearBench/>
    }
    for job in @jobs { <JobRow job={job}/> }
  </div>
  <CommissionRow/>
  <Diary/>
}

view CommissionRow() {
  if session.town.commissions.current is some(commission) {
    <div class="commission {make_class(:yours(commission.buyer().grade))}">
      <div>
        <b>"Boots for {words.buyer_name(commission.buyer())}"</b>
        <small>"Made on clear days · due {calendar.day_text(commission.due())}"</small>
      </div>
      <Progress commission={commission}/>
    </div>
  } else if diary.latest_outcome(session.town) is some(outcome) {
    <p class="commission {make_class(:yours(outcome.commission.buyer().grade))}">
      {words.outcome_text(outcome)}
    </p>
  }
}

view ClearBench() {
  <div class="idle">
    <img src="/boot.svg" alt="" width="64" height="64"/>
    <p>"The bench is clear. Every foot in town is dry."</p>
    if forecast.next_due(session.town) is some(due) {
      <p class="hint">
        "The next sole to go is the {due.person.trade}'s, in {calendar.span_text(due.day - session.town.day)}."
      </p>
    }
  </div>
}

view JobRow(job: Job) {
  live person = job.person
  live waited = session.town.day - job.ticket.brought
  live can_send = not session.is_over and session.town.walker(@person).can_be_sent()

  <div class="job {make_class(:yours(job.grade))}" class.sendable={@can_send}>
    <div>
      <PersonLink person={@person}/>
      <small>
        {if job.deal() == :promise { "Promised" } else { "Pays {dollars(job.ticket.price)}" }}
        if @waited == 0 { " · just in" } else { " · waited {calendar.span_text(@waited)}" }
      </small>
    </div>
    if job.is_begun() {
      <label class="progress">
        "{job.grade.label}, {job.hours_left()} h to go"
        <progress max={job.grade.hours} value={job.grade.hours - job.hours_left()}></progress>
      </label>
    } else {
      <select
        aria-label="Sole for {@person.full_name}"
        value={job.grade}
        on.change={session.play(:pick_grade(@person, value))}
      >
        for grade in Grade.all {
          <option value={grade.name} disabled={not session.town.shop.can_make(grade)}>
            "{grade.label}, {calendar.span_text(Sole(:yours(grade)).days_left(@person.pace))}"
          </option>
        }
      </select>
    }
    if @can_send {
      <button
        aria-label="Send to Nick: {@person.full_name}"
        on.click={session.play(:send_to_nick(@person))}
      >
        "Send to Nick"
      </button>
    }
  </div>
}

view Diary() {
  live lines = diary.latest_lines(session.town, diary_lines)

  <h3>"Lately"</h3>
  <ul class="diary">
    if @lines.is_empty() { <li class="muted">"Nobody has needed a cobbler."</li> }
    for i, line in @lines key i {
      <li>
        <span class="muted">"{calendar.short_date_text(line.day)} "</span>
        <span>{words.event_text(line.event)}</span>
      </li>
    }
  </ul>
}
