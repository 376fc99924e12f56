# Reviews

## 2027-01-08, at fcecb2b

One small bug was found, and it's older than the last ticket.

In the inputs below, the job has the steps Fold and Fill, one piece a cycle, the chore Fetch (key 1) once per 20 pieces, and 15% for rest. "4 s Space" means to wait four seconds and press Space.

### What was tried

The built page was run in Chromium, with real key presses, clicks and touches, and a clock that the reviewer set.

- **139 random sessions** of 90 moves, with three steps, three chores and two workers. They mixed every key, Undo and Redo at the edges of their limits, reloads and corrections, and called some 400 interruptions chores. Each menu, the CSV file, the standard and the time observed agreed with a separate model in Python.
- **Changes during a run:** removing every step, putting the clock back, two tabs on one watch, and a full store (in the simulated browser). Also reordering steps, and deleting a study that another tab has open.
- **Files:** an older study, the same file twice, one cut short, and edited times, taps, workers and fields.
- **Odd text:** names such as `=1+1`, `a,"b"` and "Interruption", and numbers such as `18,50` and `5.000`.
- **The ratings warning** at exactly 10% and just over, a phone's screen, and the printed page.
- **Size:** with 24,000 readings, a key takes about 0.1 s and Results about 4 s.

### Bugs

1. **A chore's unusual reading isn't pointed out when it has three readings, which is enough to be trusted.**
   - Input: make Fetch once per 100 pieces. Start, and twice do 4 s Space, 8 s Space. Then three times do 0 s key 1, a wait, key 1, 4 s Space, 8 s Space, with waits of 40 s, 40 s and 0.2 s. The last is a double press. Then S.
   - Right answer: the 0.20 s reading says "Counted, unusual", and the advice says that the averages include 1 unusual reading. README.md says that readings more than half of the median away from it are pointed out, and gives no least number of them. The median here is 40 s.
   - What it did: the reading says "Counted", and Results says "Trusted", 14.11 s and "You've watched enough", with no warning. Without that reading, the standard is 14.26 s and provisional. The reading is pointed out only after a fourth fetch, which the page has just said isn't needed.

### For the owner to decide

README.md names each of these, so they aren't counted as bugs. Each was tried, and can give a wrong quote.

1. **One trip can count as two.** Start, 4 s Space, 3 s I, 30 s key 1, 10 s key 1, 5 s Space, S, and call the interruption Fetch. Fetch then has readings of 30 s and 10 s, and the standard is 14.95 s, where one trip of 40 s gives 16.10 s. This is just what happens if you press I, and then see why the worker left. Should the two be joined, or that chore not be offered? It's the second question in README.md.
2. **Part of a trip can count as a whole one.** Say that Fill takes 8 s and a 40 s fetch is noticed some 30 s late. In each case below, the short reading counts and the standard is 14.38 s or less, where it should be 16.10 s.
   - Start, 4 s Space, 38 s M, 1 s I, 10 s I, 3 s Space, 8 s Space, S, and call the interruption Fetch. With key 1 in place of I, it would have been excluded.
   - The same with key 1, if it comes 3.01 s after M.
   - Start, 4 s Space, 38 s Space, 0 s key 1, 10 s key 1, 4 s Space, 8 s Space, S, and mark the tap at Fill's end as missed.
3. **Marking a chore's start can exclude the wrong step.** With the last keys above, mark the tap at Fetch's start as missed instead. That excludes the next Fold, which was timed properly, and the 38 s Fill still counts, so the standard is 31.05 s. Both taps have to be marked, and nothing says so. Should a Space and a chore's key that come together be one tap?
4. **An open menu swallows a tap.** Start, 4 s Space, and open Fold's menu with the mouse. After 8 s, Space does nothing, and a click on "End step" only closes the menu. Close it, and 4 s later press Space: Fill counts as 12.00 s. This matters more now that interruptions are called chores while the watch runs.
5. **A watch that's left running counts the night.** Start, 4 s Space, leave the study, and press Space there 16 hours later. Fill counts as 57,600 s. Putting the clock back 5 s in an 8 s step likewise counts it as 3.00 s.
6. **A wrong choice of chore soon can't be mended.** Call an interruption Fetch while the watch runs, and then Stop. After 10 s, Undo can't reach it, and its menu offers neither another chore nor "interruption". It can only be left out, so the real chore has to be waited for again.
7. **A waiting chore isn't offered.** In 1, I, 2, I, the second interruption is offered neither chore, though the ticket rules out only the one that it broke into. It's the first question in README.md.

## 2027-01-08, at cb86e4f

A second look at the same code, where the review above didn't go. One small bug was found, and it changes no figure. The job and the way of writing inputs are as above.

### What was tried

The built page was run in Chromium. The phone was emulated, at 390 by 664.

- **The statistics:** 80 random studies, with three rated workers and up to 250 pieces a cycle. All 353 rows' counts, margins and readings needed agreed with a separate model in Python, which works out Student's t for itself. So did trust and the standard, and the cost to about one part in a million.
- **Keeping the work:** killing the browser while the watch runs, a real full store that then gets room, going offline, and 60 taps in a burst. Also a frozen tab, and one that Back brought back, after another tab had saved. No reading was lost.
- **Keys and focus:** Enter and Space held on a button, Space after a menu closes or a button is disabled, and Alt with the watch's keys.
- **Fields:** refused numbers, browsers set to German, French and Arabic, composing a Japanese name, and going Back in the middle of typing.
- **Lists:** 30 drags of steps that lie among chores and a removed step, double clicks on Remove and in a menu, and corrections under a filter.
- **Also:** printing in dark mode, long presses, and odd file names. With 121 studies saved, the first screen opens in 0.4 s and a key takes 0.02 s.

### Bugs

1. **A step that was broken into six times never appears under Latest readings.**
   - Input: Start, 4 s Space, then six times 1 s I, 2 s I, and then 2 s Space.
   - Right answer: Fill, 8.00 s, is listed, since it has only just ended. The page says "Each step appears here as you end it", and its guide sends you there to mark a fumble in a step that's over.
   - What it did: the list shows the six interruptions and doesn't change when Fill ends. The next Fold appears, and Fill never does. It's counted, and can be corrected under Readings, where the watch's keys don't work.

### For the owner to decide

These are in addition to the seven above. Each was tried. README.md names the first, and part of the second and third.

1. **A run that's undone too far is gone for good.** Start, 4 s Space, 8 s Space, S, and then Z four times, which empties the study. After 11 s, Y says that it's too late, and the readings can't be brought back. Within the 10 s, saving any other study in another tab does the same, with no notice. Should Redo be able to bring back a run that was stopped anyway?
2. **A quote can stand beside a number that it wasn't worked out from.** Time one cycle of 4 s and 8 s, and enter 5000 pieces at 20 an hour. Then type 50000 and don't leave the field. The page still says 19 h 10 min and 383.33, a tenth of the order's, and so did a PDF printed by the browser at that moment. A reload or Back drops what was typed.
3. **A phone can drop a tap without saying so.** Start, and after 4 s touch "End step" with a finger that slides 20 pixels sideways, which scrolls nothing. Tap it 8 s later, and Fold counts as 12.00 s. A tap is also dropped while another finger rests on the edge of the screen, which README.md doesn't say.
4. **On a phone, the notice about a refused number covers the watch's buttons.** Add a second worker, type 0 for the pieces in each cycle, and go to Stopwatch. The notice stays until it's dismissed or the number is entered again. Start, 4 s "End step", 3 s Fetch, 40 s Fetch, 5 s "End step": both touches of Fetch land on the notice, and Fill counts as 48.00 s. With one worker it covers Undo, Redo and Stop. The page's own notices are kept clear of the buttons.
5. **Splitting a step after it's been timed counts part of it twice.** With no chore, time five cycles of 4 s and 8 s. Add the step Tape, which was the last 3 s of Fill, and time one cycle of 4 s, 5 s and 3 s. The standard goes from 13.80 s to 16.68 s for the same work. It's provisional, but nothing says that Fill's earlier readings include Tape. Should adding a step to a timed job suggest a new study?
