# Reviews

## 8 January 2027, at 3a88876

Two bugs, and neither is in sending a pair to Nick. Both were seen on the built page, in Chromium.

### Bugs

**1. With rushing unticked, the forecast can miss an eviction, or name the wrong day, though you buy by the bundle.**

- Input: take a new lease. Each day that the shelf has under 6, buy a bundle if the till covers one, and restart the clock whenever it stops. On 1 June, Year 3, with $405 in the till, buy the treadle and charge $42. Go on buying in the same way.
- Right answer: the forecast warns of eviction on 31 December, Year 3, and Crispin does from 180 days before. README.md says that the forecast shows what happens if you change nothing and buy by the bundle, and this player buys every bundle that the game will sell them.
- What it did: on 1 June it said "these 12 months bring $2,772 for 66 repairs, and the year after $2,016 for 48 repairs", with no warning. The first warning came on 21 December, with −$271 in the till. The eviction came ten days later.
- It errs the other way too. Charge $17 on the first day, and buy in the same way. It says "Even if you keep leather in stock by the bundle, you'll be evicted on 31 January, Year 3", and the eviction comes 15 months after that, on 30 April, Year 4. At $28 it says 30 November, Year 3, and the eviction is on 31 October.

**2. On a touch screen under 390 pixels wide, the clock's buttons run off both edges.** This one is small.

- Input: open a new lease on a touch screen that's 360 or 375 pixels wide.
- Right answer: the page fits, as the test "every tab fits a phone" asks at 360, and as it does there with a mouse.
- What it did: at 360, **Play** begins 14 pixels off the left edge, **?** ends 14 off the right, and the whole page scrolls sideways. It's 7 pixels at 375, and 34 at 320. Both buttons can still be reached.

### For the owner to decide

README.md names each of these, so I don't count them as bugs.

- **A promised pair has no Send to Nick button,** though the ticket gives one to any pair that isn't begun. So it can still take a commission's clear day. Offer promises on 4 April, Year 1, and Tess Bridle's pair has none the next day. I'd keep this, since the brief says "no further charge".
- **"If you accept today" can promise far more than accepting brings, and you can't back out.** After the ticket's stitched start, buy the treadle and the press, and charge $2. The tab says "you'd finish on 29 June, for $480". Accept, and it says 16 pairs, for $128, and the eviction moves from 31 August to 31 May. This is rare: it never happened in the 400 leases below.
- **Crispin doesn't name an eviction while the bench is short of leather or the till is overdrawn.** A new lease that's left alone is evicted on 31 August, Year 2, and for the last 180 days he speaks only of leather. With rushing ticked, he speaks only of the overdraft on 105 of the last 180. The date is under the chart.

### What I tried

- **The rules, on 400 random leases,** with changes of price, grade and tools, sendings and commissions. Each worn sole was replaced once, no holder paid during a promise, and each sampled save read back the same. With rushing ticked or jobs off, each accepted commission ended as foreseen.
- **Sending, on the page:** a double click, a double tap, a held Enter, three in a row, and a day passing in mid-press. None sent a pair that wasn't meant. The button fits from 320 pixels up, though there the choice of sole is cut short.
- **Saving:** sending from two tabs in turn, going Back to a tab after playing on in another, killing the browser just after a sending, and starting over. Nothing was lost.
- **The keys,** in the choice of sole, in the Townsfolk search and behind a card. None ran the clock.
- **Two leases played out on the page,** one to an eviction and one to the tenth year. The ledger, the till and the reckoning agreed.

The 211 tests pass. I didn't run the prover, or try another browser or a real phone.
