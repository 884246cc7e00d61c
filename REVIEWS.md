# Reviews

## 2027-01-08, at f38bd65

Three bugs, all in the controls. I found nothing wrong with the grains, the counts or the bests.

### Bugs, worst first

**1. By touch, "Take it back" does nothing while a press is held, and the slip then lands.**

- *Input.* On a phone of 390 by 780, switch "Works alone" off and tap the middle of the news, which leaves 5,668 home. Hold a finger there for two seconds, so that it would be a wallop. Keep it down, touch "Take it back" with a second finger, and then let go. In a test, after `open_on_phone()` and that tap:

      tab.finger_down(css("canvas"), 195.0, 308.0); wait(2s)
      tab.finger_down("Take it back", 40.0, 15.0, finger: 2); tab.finger_up(finger: 2)
      wait(500ms); tab.finger_up(); wait(8s)

- *Right answer.* 5,315 home, and nothing lands. The ticket says that the button works by touch and drops a press that's held, as Z does in its case 5. README.md says so too.
- *What it did.* The button wasn't greyed, but the touch did nothing. The wallop landed, leaving 6,589 home and 1,684 astray. It can be taken back afterward, but in a job it would still count. Sliding the finger off the picture doesn't call it off either.

**2. A double click on a button that goes away strikes the wall behind it, which can lose the blow to take back.**

- *Input.* At 1280 by 720, play the ticket's case 3 as far as the wallop on the football, which takes 8,012 home down to 6,335. Open Neighbors, double-click "Back to the shop" with a tenth of a second between the clicks, and press Z.
- *Right answer.* 8,012 home. README.md says that the shop "comes back as you left it", with its blow still there to take back, and both clicks were meant for the button.
- *What it did.* The second click tapped the test card, making 6,436 home. Z took back only that tap, so the wallop can no longer be undone. A double tap on a phone does the same.
- A double click on a job's title in the book, or on "Next job", likewise opens the job at "1 blow", on a set that it doesn't want.

**3. He doesn't wait his ten seconds after a job in which "Works alone" was switched on.**

- *Input.* On a fresh page, switch "Works alone" off. Open Neighbors, switch it on, and click "Back to the shop". Switching it off and on within the job does the same.
- *Right answer.* 5,315 home for ten seconds. README.md says that on coming back "he waits his usual ten seconds before he works alone again", and he does if the switch is left alone.
- *What it did.* He thumped within a second and a half, and 6,376 were home after three.

### For the owner to decide

- **A near miss of the button loses the blow to take back.** In the shop the button hangs over the picture. On a phone, after a wallop, a touch 32 pixels below its middle tapped the moon shot, and then only that tap could be taken back. Should there be a dead margin round it?
- **Reaching the button by mouse changes his aim.** In the ticket's case 3, moving there from the switches left him at the test card, and not at the football. Pointing has always aimed him, and Z leaves his aim alone.
- **In a job, a blow that's taken back still counts.** README.md says so, and the ticket doesn't settle it. So taking back saves the pictures, but not the stars.
- **A job crowds a small phone on its side.** The picture has 154 of 331 pixels at a width of 667, and 110 of 304 at 640. The tickets only set a figure for 390 by 780, where it has 531.
- **Z does nothing on a Russian keyboard layout,** where that key types "я". It works with Caps Lock on.

### What I tried

- **The built page, in Chromium at 60 frames a second.** Held Z and Enter, other keyboard layouts, two fingers, double clicks, a press that ends on the counter or under the book, fourteen phone and tablet sizes, and a window too small for any picture. Bests with storage blocked or hanging, and read in a second tab. Starting a job again 100 times, with a wallop each time, left the Wasm's memory level at 34 MB.
- **The rules, in tests that I didn't commit.** Three runs of 1,500 random steps, with sliders, jobs and his own blows, agreed grain for grain with a model of taking back. After 200 wallops, at five settings of the sliders, his taps mended all twelve in at most 510 seconds, and no wallop waited more than 52 ticks. The shelves come to rest at every Springiness.
- **The proofs.** In a scratch copy, `stet prove` still passed with all of these slips: more Cling loosens a grain's hold; a key's blow lands harder, and on another set; a second press keeps the first one's wind-up; and in a job a key strikes twice, and calling off does nothing. README.md called some of that proved, so I'm correcting it. The program has none of those slips.
- **Not tried:** a real GPU, a real phone, another browser, or listening to the sound.
