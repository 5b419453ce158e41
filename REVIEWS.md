# Reviews

Bugs 1 to 4 below have since been fixed, and the forecast now says when it counts on bundles.

## 8 January 2027, at 3a88876

Two bugs, and neither is in sending a pair to Nick. Both were seen on the built page, in Chromium.

### Bugs

**1. With rushing unticked, the forecast can miss an eviction, or name the wrong day, though you buy by the bundle.**

- Input: take a new lease. Each day that the shelf has under 6, buy a bundle if the till covers one, and restart the clock whenever it stops. On 1 June, Year 3, with $405 in the till, buy the treadle and charge $42. Go on buying in the same way.
- Right answer: the forecast warns of eviction on 31 December, Year 3, and Crispin does from 180 days before. README.md says that the forecast shows what happens if you change nothing and buy by the bundle, and this player buys every bundle that the game will sell them.
- What it did: on 1 June it said "these 12 months bring $2,772 for 66 repairs, and the year after $2,016 for 48 repairs", with no warning. The first warning came on 21 December, with −$271 in the till. The eviction came ten days later.
- It errs the other way too. Charge $17 on the first day, and buy in the same way. It says "Even if you keep leather in stock by the bundle, you'll be evicted on 31 January, Year 3", and the eviction comes 15 months after that, on 30 April, Year 4. At $28 it says 30 November, Year 3, and the eviction is on 31 October.

**2. On a touch screen under 390 pixels wide, the clock's buttons run off both edges.** This one is small.

- Input: open a new lease on a touch screen that's 360 or 375 pixels wide.
- Right answer: the page fits, as the test "every tab fits a phone" asks at 360, and as it does there with a mouse.
- What it did: at 360, **Play** begins 14 pixels off the left edge, **?** ends 14 off the right, and the whole page scrolls sideways. It's 7 pixels at 375, and 34 at 320. Both buttons can still be reached.

### For the owner to decide

README.md names each of these, so I don't count them as bugs.

- **A promised pair has no Send to Nick button,** though the ticket gives one to any pair that isn't begun. So it can still take a commission's clear day. Offer promises on 4 April, Year 1, and Tess Bridle's pair has none the next day. I'd keep this, since the brief says "no further charge".
- **"If you accept today" can promise far more than accepting brings, and you can't back out.** After the ticket's stitched start, buy the treadle and the press, and charge $2. The tab says "you'd finish on 29 June, for $480". Accept, and it says 16 pairs, for $128, and the eviction moves from 31 August to 31 May. This is rare: it never happened in the 400 leases below.
- **Crispin doesn't name an eviction while the bench is short of leather or the till is overdrawn.** A new lease that's left alone is evicted on 31 August, Year 2, and for the last 180 days he speaks only of leather. With rushing ticked, he speaks only of the overdraft on 105 of the last 180. The date is under the chart.

### What I tried

- **The rules, on 400 random leases,** with changes of price, grade and tools, sendings and commissions. Each worn sole was replaced once, no holder paid during a promise, and each sampled save read back the same. With rushing ticked or jobs off, each accepted commission ended as foreseen.
- **Sending, on the page:** a double click, a double tap, a held Enter, three in a row, and a day passing in mid-press. None sent a pair that wasn't meant. The button fits from 320 pixels up, though there the choice of sole is cut short.
- **Saving:** sending from two tabs in turn, going Back to a tab after playing on in another, killing the browser just after a sending, and starting over. Nothing was lost.
- **The keys,** in the choice of sole, in the Townsfolk search and behind a card. None ran the clock.
- **Two leases played out on the page,** one to an eviction and one to the tenth year. The ledger, the till and the reckoning agreed.

The 211 tests pass. I didn't run the prover, or try another browser or a real phone.

## 8 January 2027, again, at 1736ff2

This one looked where the review above didn't. It found two small bugs in the page, and none in the rules, the money or the save. Both were seen on the built page, in Chromium. The code hasn't changed, so the two bugs above still stand.

### Bugs

**3. A click on a walker can open a neighbor's card.**

- Input: open a new lease at 1400 by 900, and leave the clock stopped. Three people stand just right of the school's door. The middle one is Rufus Malt. Click the middle of his coat.
- Right answer: Rufus's card. README.md says "Click anyone to see their sole", and his coat is what's drawn under the pointer.
- What it did: it opened Abe Flint's. Only a seventh of what you can see of Rufus opens his own. The same goes for 10 of the 80 on that screen: Nell Barker opens Queenie Dash, and Felix Marsh opens Hilda Loom. On three other screens it was 6 to 9 of them. The Townsfolk table opens the right card.

**4. Shift+Tab can put the focus out of sight, behind the top bar.**

- Input: open a new lease at 1366 by 657, as on a small laptop. Choose **Supplies**, go down to the **Medals** tab, and press Shift+Tab ten times.
- Right answer: the page scrolls so that the **Supplies** tab, which now has the focus, can be seen.
- What it did: the tab was wholly behind the bar. At 800 by 600, on 21 April, Year 1, so were the rushing box and all three buttons that buy leather, each while it had the focus.

### For the owner to decide

- **The forecast doesn't say that it's buying leather for you, unless it foresees an eviction.** README.md names that assumption, but the page says "As things stand" and "if nothing changes". It hurts a shop that sells only promises with jobs left on, since its leather is always rushed and the clock never stops for it. On the first day charge $60, offer promises, and fit nailed under promise for all three gaits. Then change nothing. You're evicted on 28 February, Year 3, and the first warning comes that September, and names 31 March. Switch jobs off as well, and the same eviction is named exactly, on the first day. Crispin does say that the shelf is bare. Unlike in bug 1, this player could afford the bundles, and wasn't told that the figures count on them.
- **On a phone that's held sideways, the top bar keeps nearly half the screen.** It's 148 of 331 pixels at 667 wide, and doesn't scroll away.

### What I tried

- **A commission's prospect with rushing unticked,** on about 14,000 acceptances in 54 leases, buying a bundle whenever the shelf was under 6, or only when a pair lacked leather. Wherever the bundles could be afforded, none paid over $50 less than the tab said after accepting.
- **The forecast with the treadle and welted or heirloom soles,** in 24 leases with rushing unticked. In the 17 that could always afford a bundle, each month had the repairs that it foretold.
- **Eight leases of random moves on the page,** four to the tenth year and four to an eviction. At each sampled day, the Townsfolk table agreed with the top bar, the poll, the bench, the map, the piles and a card, and the ledger with the till. Nothing threw, and a reload kept each one's figures and medals.
- **The tables:** sorting, searching, and a filter whose last match is gone.
- **Saving:** reloading and closing with the clock running, pressing Play in two windows, waking a frozen tab that was running, and giving up the lease while another window plays. Nothing was lost. Full or blocked storage gets a notice.
- **The controls:** picking a sole while the clock runs, a held Enter on a tool, a double click on Crispin's leather, a price over $100, and dark mode.
- **Speed:** Sprint on a bare shelf kept 60 frames a second, and about 15 at worst with the processor slowed four times.

I didn't run the tests or the prover, or try another browser, a real phone or a screen reader.
