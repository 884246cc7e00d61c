# Reviews

All five bugs below have been fixed, and so has the map that covered the figures. The owner has decided that the other questions stay as they are. README.md says what holds today.

## 2027-01-08, at f38bd65

Three bugs, all in the controls. I found nothing wrong with the grains, the counts or the bests.

### Bugs, worst first

**1. By touch, "Take it back" does nothing while a press is held, and the slip then lands.**

- *Input.* On a phone of 390 by 780, switch "Works alone" off and tap the middle of the news, which leaves 5,668 home. Hold a finger there for two seconds, so that it would be a wallop. Keep it down, touch "Take it back" with a second finger, and then let go. In a test, after `open_on_phone()` and that tap:

      tab.finger_down(css("canvas"), 195.0, 308.0); wait(2s)
      tab.finger_down("Take it back", 40.0, 15.0, finger: 2); tab.finger_up(finger: 2)
      wait(500ms); tab.finger_up(); wait(8s)

- *Right answer.* 5,315 home, and nothing lands. The ticket says that the button works by touch and drops a press that's held, as Z does in its case 5. README.md says so too.
- *What it did.* The button wasn't greyed, but the touch did nothing. The wallop landed, leaving 6,589 home and 1,684 astray. It can be taken back afterward, but in a job it would still count. Sliding the finger off the picture doesn't call it off either.

**2. A double click on a button that goes away strikes the wall behind it, which can lose the blow to take back.**

- *Input.* At 1280 by 720, play the ticket's case 3 as far as the wallop on the football, which takes 8,012 home down to 6,335. Open Neighbors, double-click "Back to the shop" with a tenth of a second between the clicks, and press Z.
- *Right answer.* 8,012 home. README.md says that the shop "comes back as you left it", with its blow still there to take back, and both clicks were meant for the button.
- *What it did.* The second click tapped the test card, making 6,436 home. Z took back only that tap, so the wallop can no longer be undone. A double tap on a phone does the same.
- A double click on a job's title in the book, or on "Next job", likewise opens the job at "1 blow", on a set that it doesn't want.

**3. He doesn't wait his ten seconds after a job in which "Works alone" was switched on.**

- *Input.* On a fresh page, switch "Works alone" off. Open Neighbors, switch it on, and click "Back to the shop". Switching it off and on within the job does the same.
- *Right answer.* 5,315 home for ten seconds. README.md says that on coming back "he waits his usual ten seconds before he works alone again", and he does if the switch is left alone.
- *What it did.* He thumped within a second and a half, and 6,376 were home after three.

### For the owner to decide

- **A near miss of the button loses the blow to take back.** In the shop the button hangs over the picture. On a phone, after a wallop, a touch 32 pixels below its middle tapped the moon shot, and then only that tap could be taken back. Should there be a dead margin round it?
- **Reaching the button by mouse changes his aim.** In the ticket's case 3, moving there from the switches left him at the test card, and not at the football. Pointing has always aimed him, and Z leaves his aim alone.
- **In a job, a blow that's taken back still counts.** README.md says so, and the ticket doesn't settle it. So taking back saves the pictures, but not the stars.
- **A job crowds a small phone on its side.** The picture has 154 of 331 pixels at a width of 667, and 110 of 304 at 640. The tickets only set a figure for 390 by 780, where it has 531.
- **Z does nothing on a Russian keyboard layout,** where that key types "я". It works with Caps Lock on.

### What I tried

- **The built page, in Chromium at 60 frames a second.** Held Z and Enter, other keyboard layouts, two fingers, double clicks, a press that ends on the counter or under the book, fourteen phone and tablet sizes, and a window too small for any picture. Bests with storage blocked or hanging, and read in a second tab. Starting a job again 100 times, with a wallop each time, left the Wasm's memory level at 34 MB.
- **The rules, in tests that I didn't commit.** Three runs of 1,500 random steps, with sliders, jobs and his own blows, agreed grain for grain with a model of taking back. After 200 wallops, at five settings of the sliders, his taps mended all twelve in at most 510 seconds, and no wallop waited more than 52 ticks. The shelves come to rest at every Springiness.
- **The proofs.** In a scratch copy, `stet prove` still passed with all of these slips: more Cling loosens a grain's hold; a key's blow lands harder, and on another set; a second press keeps the first one's wind-up; and in a job a key strikes twice, and calling off does nothing. README.md called some of that proved, so I'm correcting it. The program has none of those slips.
- **Not tried:** a real GPU, a real phone, another browser, or listening to the sound.

## 2027-01-08, again, at 121da2e

I looked where the review above didn't, and found two more bugs. The code hasn't changed since, so its three still stand. Again I found nothing wrong with the grains or with a job's count.

### Bugs, worst first

**4. On an upright phone, switching Close-up off prints the score and the sliders on top of each other.**

- *Input.* On a phone of 390 by 780, touch "Close-up". In a test, with `open_on_phone()`:

      tab.tap("Close-up"); wait(200ms)
      expect not tab.bounding_box(css(".score small")).overlaps(tab.bounding_box(css(".sliders")))

- *Right answer.* The score and the sliders can both be read, as they can with Close-up on. That switch is a phone's only way to see the whole wall.
- *What it did.* "Gravity" and "Springiness" were written across "0 of 12 pictures whole". Their tracks ran through "5,315 home · 31,549 loose · 0 astray", and their knobs hid parts of it. It's the same in a job, and at each width that I tried from 320 to 520. From 521 it's fine.

**5. Once a best has failed to save, earning it again doesn't save it, though storage works by then.**

- *Input.* With the browser's storage full, open The six o'clock news and press 2 seven times, three seconds apart. Make room, click "Start again", do it in 7 again, and reload. In a test, call `tab.set_storage_full(true)` before the first attempt, and `tab.set_storage_full(false)` before the second.
- *Right answer.* The book shows 7. The second attempt was finished when the browser could save it, and README.md says that a best is the lowest count of a finished attempt, and outlasts a reload.
- *What it did.* It said "Done in 7.", and after the reload the book had no best. Where a 12 had been saved earlier, the best went back to 12. Waiting a minute didn't help, though another tab saved a best meanwhile. Getting a new best in another job, in the same tab, did save the 7 too.
- It's rare, and there is some warning. The book goes on saying "This browser can't keep your bests", which is no longer so, and the browser asks before the reload.

### For the owner to decide

- **In the close-up, a press on a neighbor can have its gauge out of sight.** At 390 by 780, with the news in the middle, hold a finger on the football, 15 pixels from the right edge. Only a sliver of the gauge shows, without its word, so it's hard to tell when the thump has become a wallop.
- **With a mouse, a press that has gone on too long can't simply be dropped.** On a fresh page I held one on the news for two seconds, and tried a right click, Escape and Z. Each time the wallop landed as I let go, and threw 1,930 grains. README.md says so of Z, which drops a press only if it also takes back or calls off another blow. In a job, the wallop would count.
- **With both mouse buttons down, he winds up until the last is let go.** A left press of a tenth of a second, during which the right button went down and stayed for two seconds, landed a wallop.
- **A click is a lighter tap than the key 1, which can cost a star.** Twelve presses of 1 on the middle of the test card meet the par of Mind next door. Clicks there take 13, for two stars. Clicks on its left half take 12, so the par can be met.
- **On a phone narrower than 375, the map covers the end of the figures.** As Away match opens, it hides 5 pixels of "2,252 astray" at a width of 360, and 45 at 320. At 320, a long line about where he's at also loses its last words.
- **With forced colors, as in a high-contrast theme, the map doesn't mark the wanted sets.** The picture still does.

### What I tried

All but the last item were on the built page in Chromium, mostly with its drawing skipped between screenshots.

- **Layout.** The counter with a very long line and four-figure counts, at 22 widths, with Close-up on and off. A finished job and the book on a phone on its side, dark and forced colors, and a window of 5120 by 1440 at twice the density.
- **The browser's troubles.** No WebGPU, a destroyed device, a crash of the GPU's process, a frozen tab, a tab hidden during a press, and going to another page and back. None lost a grain or landed a blow. After a second crash Chromium gave no GPU again, and the page said that it needs one.
- **Bests.** They outlasted a restart of the browser, followed another tab while this one was away, and were saved again after the site's data was cleared.
- **Timing and controls.** Presses of five lengths left the same counts at 30, 50, 75, 144 and 240 frames a second. A double click or a held Enter on "Job book" doesn't lose the job in hand.
- **Sound, by measuring its output.** It's silent at rest, when it's off and while the GPU is away, and thirty wallops peak at 0.68 of full scale.
- **Long runs.** Seven minutes of 1,419 random keys, presses, jobs, resizes and lost devices gave no error, and the figures always added up to 36,864. Memory stayed level through those, and through nearly eight minutes of him working alone.
- **The rules, in tests that I didn't commit.** With each slider at either end, in all eight ways, he mends his own wall in 275 to 464 seconds, and mends it again after his one for luck.
- **Not tried:** a real GPU, a real phone, another browser or a screen reader. The issue had me skip the check of what README.md calls proved.
