# One Good Thump

In this repair shop, static is just a picture that has come loose. Twelve televisions stand on sagging shelves, and each one's picture is 3,072 colored grains, most of them lying in dunes at the bottom of the screen. Thump a set and its grains leap, and those that pass near their proper place catch and hold. But the shock runs along the shelf.

It's written in Stet, and needs a browser that has WebGPU.

    stet run      # serves it at http://127.0.0.1:8080
    stet test     # needs Chromium, for the tests that look at the picture
    stet prove

`stet test --scripts` needs Python too.

## What you can do

Point at a set, and the repairman rides his ladder to it. Press to wind him up, and let go to land the blow. Or choose a set with the arrow keys, move his fist along it with Shift and left or right, and strike with 1, 2 or 3. Z takes a blow back.

- **A tap** is a click. It's slow work, and harms nothing.
- **A thump** takes up to about a second. Three good ones raise about half a picture, and shake scraps out of its neighbors. His hand steadies the set that he hits.
- **A wallop** takes longer. It throws scraps into the next set, where they swirl and sink. Strike that set, and they hop toward their own.

The keyboard has just those three strengths, where a pointer has all those between.

Only the latest press counts. A second finger, or a key that strikes, calls off the one that's being held.

A double click on a button never strikes. For half a second after a click or a touch opens a job, starts it again, leaves it or closes the book, a press that begins on the picture is ignored, however long it's held. So is one that begins while a slow job is still opening. The keys work at once.

He lands nearly four blows a second at most, and ignores any that's asked for while three are waiting. So of 20 clicks at six a second he lands 15, and he stops soon after you do.

Each blow on a set improves its loose grains' aim, most of all under the fist. A grain doesn't catch while it's hopping between sets, rolling down a dune, or still rising from being shaken free. Once a picture is whole, it starts to play.

**Gravity** changes how high grains leap and how fast they fall. **Springiness** changes how far a shock carries. **Cling** changes how near a grain has to pass, and how hard it is to shake free.

Leave him for ten seconds, or two as the shop opens, and he works alone. Moving a slider doesn't stop him. There are switches for that, for a close-up and for sound.

- **Until you strike, the wall is his.** He thumps and taps it whole in a little over five minutes, admires it, and gives it one more for luck.
- **It's yours from the first blow that he takes from you,** for the rest of the visit. Pointing, the arrows, the sliders and the switches don't make it yours, and nor does a press that's called off, or a blow that's ignored.
- **On your wall he only taps,** though a hard blow that he had already let fly lands before your first. He only starts on a tap while some grain lies in a heap, since those in the air may yet catch. So once all twelve are whole, he just admires them.

The line under the picture says which set he's at. If some of that set's own grains are in other sets, it gives how many, and names the set that has most. A tie goes to the first, as a page is read, and a grain between sets counts where it's going. A phone on its side has no room for that line.

The close-up comes with a small map of the wall. Touch a set on it to go there without striking.

On an upright phone from 320 pixels wide, all that's under the picture shows whole, with nothing over anything else. The figures and the line always have room for their longest, so the picture keeps its size as they're rewritten.

Only the job book's bests are saved. A reload starts the shop afresh, and resets the sliders and switches.

## Taking it back

The button "Take it back", or the key Z, undoes a slip of the hand, in the shop or in a job.

- **It puts the wall back as it was just before your latest blow landed.** Grains that were in mid-air, and earlier shocks, carry on from there. Any taps that he has made since go too.
- **It goes back one blow only.** There's then nothing to take back until another of yours lands.
- **While a blow of yours is waiting, it only calls off the waiting blows,** and leaves the wall alone. Use it again to take back the last one that landed.
- **Either way, he drops everything:** a press that's held, and a blow of his own that hasn't landed. He waits his usual ten seconds before he works alone. A key that's held stops repeating, so holding Z counts once.
- **A touch of the button counts once, even while another finger is down.** While a press is held, it counts as soon as the finger lands. The same goes for the buttons that open a job, start it again or leave it.
- **With nothing to take back or call off,** the button is greyed and Z does nothing, even to a press that's held. Both are ignored while the GPU is away.
- **Only the wall goes back.** The sliders, the switches and his aim stay as you have them, and the wall stays yours, even if you call off or take back your only blow.
- **In a job, a blow that's taken back still counts,** since it landed. A job that's done stays done.
- **Each wall has its own blow to take back.** An attempt starts with none, and the shop's is still there when you come back.

## Jobs

The job book has six jobs, and you can open any of them.

| Job | The wall at the start | To be whole | Par |
|-|-|-|-:|
| The six o'clock news | As the shop opens | The news | 8 |
| Both ends | As the shop opens | The cartoon and the cooking show | 16 |
| Neighbors | As the shop opens | The news and the football | 20 |
| Mind next door | The test card as the shop opens, and the rest whole | All twelve | 12 |
| Away match | A whole wall, settled after the key 3 on the middle of the football | The football | 20 |
| Closing time | As the shop opens | All twelve | 130 |

- **A job always starts the same,** at rest, with him aimed at the middle of the news. The sliders are locked at their middles, except that Mind next door has Springiness 0. He never works alone in a job. If you flip that switch there, it counts once you're back in the shop.
- **A set is marked,** in the picture and on the map, whenever it's wanted and isn't whole, even if you break it after the job is done.
- **Each blow that lands counts one,** even if you take it back. One that's ignored or called off counts nothing.
- **The job is done** at the first moment when its pictures are all whole, no blow is waiting and no shock is running. A press that you're still holding isn't a waiting blow. The count then stops, though you can go on striking.
- **You get three stars** at par or under, two within one and a half times par, and otherwise one.
- **A best is the lowest count of a finished attempt,** in any tab. Matching it isn't a new best. If the browser can't save bests or read them back, the jobs still play, and the book says that it can't keep them. Once the browser can save, any finish saves every best in the book, even if it's no better, and the warning goes.
- **Opening a job, starting again or going back to the shop** drops any press that's held and any blows that are waiting, his own among them. A key that's held stops repeating. An unfinished job records nothing. Just looking in the book stops nothing.
- **The shop stands still during a job,** and comes back as you left it. A blow of yours that he took there has made the wall yours, even if it was then dropped. He waits his usual ten seconds from when you come back, whatever you did with the switch in the job.

## Limits

- A near miss of a button strikes the wall.
- Z needs a key that types a Latin z.
- A click can be lighter than the key 1.
- A phone on its side leaves a job little room.

## The rules

The rules are in site/src/rules, and keep their state in whole numbers. They take each screen to be in the middle of its cabinet, so the hardest jolt can be nine columns to one side of the fist.

### Proved

A tick is one step of the world, and the page runs 60 in a second. A jolt is what one column of grains feels as a shock passes under it.

Of the grains, on every wall:

- **No grain is ever lost.** There are always 36,864, and each is inside a screen or on its way between two.
- **Every grain keeps its color and has exactly one home,** which no other grain shares. A grain can only be held in its own set.
- **Shocks weaken with distance.** Of any two columns that a shock jolts, the one that's farther from the blow gets the weaker jolt. Distance is measured the shortest way along planks and uprights. A grain at rest feels only its own column's jolts.
- **A grain that's leaping from a heap, or falling, never flies on past its home.** It catches if it comes within reach, even between two ticks. That reach is from one to three cells. No other grain catches.
- **Taps never shake a grain free,** however many overlap, and nor do thumps on the grain's own set. No blow but a wallop can take a grain farther from its own set.
- **Patient tapping always brings every picture back.** Start from any wall, with the sliders anywhere, and leave them there. Let it settle, and then give each set in turn the same tap, waiting for the grains each time. Within 30 rounds, every grain is held at its home.
- **More springiness never weakens a shock, and more cling never shortens a grain's reach.** That more cling also makes a grain harder to shake free is only tested.
- **Each dune is as deep as the grains that lie in it.**
- **The counts of grains are right.** Each set's counts of held, heaped, moving and stray grains are never out of date. Those that are home, loose and astray add up to 36,864.
- **The count of a set's grains that are in other sets is right,** and so is the set that has most. A tie goes to the first.

Of the repairman:

- **A wind-up of up to 12 ticks, or a fifth of a second, is a tap.** None of up to 60 ticks is a wallop.
- **A press that begins while presses are being ignored does nothing until it ends,** and leaves any other press alone. Every other press gives the order to wind up. Which clicks start that time, and how long it lasts, are only tested.
- **He lands only blows that he has taken on,** whether yours or his own. Each lands at most once, in order, and where he was aimed when he took it. The wall gets each blow that he lands, and no others.
- **He forgets no waiting blow,** whether or not he may work alone, unless you take back, or open or leave a job. He ignores a new blow just when three are waiting.
- **Once your first blow has landed, every blow that he lands unasked is a tap.** The wall becomes yours just when he takes a blow from you, and stays yours.
- **The close-up turns to each set that you step to, or choose on the map,** and never turns away from the one that he's aimed at. That the camera follows is only tested.

Of taking back:

- **A blow that's taken back leaves every grain exactly as it was just before that blow landed,** and the dunes, the shocks and the next blow's luck too. It's always your latest blow to land, however many taps he has made since. There's then nothing to take back until another of yours lands.
- **While a blow of yours is waiting, taking back leaves the wall alone.** You can still take back the last one that landed.
- **Taking back drops his wind-up and every waiting blow.** It never changes his aim, whether he may work alone, or whose wall it is. With nothing to take back or call off, it changes nothing.

Of the jobs:

- **A job's count is exactly the blows of yours that landed.** It starts at 0, goes up just when the wall is struck, and stays as it is when a blow is taken back. He adds no blow of his own there. Once the job is done, the count never changes.
- **A job is done as soon as** each wanted set holds all its grains, no blow is waiting and no shock is running. Which sets each job wants is only tested.
- **A job's wall always runs with its locked sliders.**
- **Nothing done in a job changes the shop's wall,** whose it is, or the blow that you can take back there. No blow or press is left waiting in the shop.
- **He comes back to the shop with all 600 ticks of his wait to go,** whatever was done in the job. Left alone, he lands nothing until they've run out. That he then sets to work is only tested.
- **Nothing done before an attempt changes how it starts.** Opening a job gives the same wall and repairman each time.
- **Patient tapping finishes every job.** One proof says that it brings every grain home, and another that such a wall finishes any job once no blow or shock is left. A test puts the two together for each job.
- **A best is the lowest count among the saved finishes,** so another finish never makes it worse. A finish is a new best just when it's lower than all the others of its job. Saving them is only tested.
- **Every count gets the right number of stars,** given the par.

### Where the proofs stop

- **Getting what you do to the repairman is only tested.** That covers whether a key, a press or a button reaches him just once, in the shop or in a job, and with the aim and strength that you chose. It covers timing a press, and calling off, too.
- His ride isn't proved, so it's only tested that a waiting blow does land, and how soon.
- Nothing about the picture or the page's text is proved, including how the counts and stars are shown.
- The proofs say that a farther jolt is weaker, and not how many grains it frees, which is partly luck, or how high they leap. The struck set's grains leap higher than a neighbor's do for the same jolt.
- A grain never catches while it's still rising from being shaken free, hopping between sets, or rolling down a dune as it lands.
- The proofs take the sets' places along the shelves, and the grains' first colors, as given.
- They don't rule out a crash or a hang, except that patient tapping is proved to end, and not to crash unless a column is 2^56 grains deep. Elsewhere, an index or a range that the compiler couldn't prove is checked at run time.

### Only tested

- How much a blow raises, shakes free or throws, how hard it jolts each set, and how much each slider does.
- That thirty wallops take every grain along a recorded path, and leave the same counts on the page.
- That more cling protects a struck set's neighbors.
- Which figure of the score is which, and that a picture counts as whole just when all its grains are home.
- That each grain starts with the color of its home in its set's program.
- That the repairman reaches any set and lands a blow within a second and a half, even on bouncing shelves, keeps up with one every 16 ticks, and lands 15 of 20 at six a second.
- That he waits ten seconds for you, and mends the wall alone with the sliders at their middles.
- That on his own wall he thumps, and gives it one more for luck. On yours, that his taps bring all twelve back within ten minutes, and that he then stops.
- The controls, in input.tests. The keys 1, 2 and 3 land a tap, a thump and a wallop, and a click or a touch lands a tap. The pointer and the arrows choose the right set, and the keys can aim to within half a fist of anywhere that a pointer can. A right click lands nothing, and nor does a press that the browser cancels, or one that ends while the GPU is away. pointers.tests has two pointers press, move and let go in any order.
- That no button or switch strikes the wall when it's clicked or touched twice. double_clicks.tests tries each one on each screen. A test's clock stands still while a job opens, so a slow one was tried by hand, where it took two seconds.
- That after you take a blow back he lands nothing for ten seconds, and the sets stand and play as they did. slips.tests has the button and the key Z: when the button is greyed, that the page follows the wall in the next frame, that the sliders stay, and that both are ignored while the GPU is away.
- That every grain is sent to the GPU once, in its color, for the screen that it's in or the air between two. pictures.tests then looks at over twenty points of each of the twelve screens, as the shop opens.
- Each job's title, par, wanted sets and starting wall, that Away match's wall does settle, and that every par can be met by keyboard. Those are in jobs/attempt.tests and playing.tests.
- That a best outlasts a reload, that two tabs which finish together keep the better count, that a job plays when storage is full or garbled, and that the next finish saves what full storage couldn't. Storage that's blocked and then allowed was only tried by hand. Each new best is saved under a key of its own, and none is removed, so no tab can write over a better one. finishing.tests also looks in the picture for the marks, the stars and his medal.
- That a touch counts once, wherever another finger is and whichever lifts first, in fingers.tests.
- That the book and "Take it back" work by mouse, keyboard and touch, and that a job leaves the picture two thirds of a phone of 390 by 780.
- That nothing under an upright phone's picture is cut or covered. layout.tests looks at four phones. site/test/phone_layout.py writes in the longest figures and lines, and measures their letters at 49 sizes, in two fonts.
- The rest of what the page shows. app.tests reads its text, and looks in the picture for a rising newsreader, flying scraps, cabinets, shelves, shocks, the repairman, his gauge and the cat.

The tests only check that the sound runs without an error. The page has only been run on Chromium's software GPU.

## Speed

These are the milliseconds that an average frame takes on the built page, in Chromium on a four-core Xeon, with no drawing. A key is pressed three times a second for ten seconds.

| | At 60 frames a second | At 30, by `stet profile` |
|-|-:|-:|
| At rest | 3.0 | 4.0 |
| Taps | 4.0 | 5.9 |
| Wallops | 5.4 | 8.5 |
| Wallops at full Springiness | 5.4 | 8.5 |

The table is from before the job book. Side by side on another machine, where a frame took about 8 ms, the book added about 3%. Opening a job there took about 0.2 seconds, or 0.4 for Away match, whose wall has to settle first.

Each blow of yours copies the wall as it lands, so that it can be taken back. Just one copy is kept for each wall, which takes about 5 MB. Under taps, an average frame went from 6.5 to 6.7 ms, in one run of each by `stet profile`.

`stet test --scripts` runs site/test/wallop_cost.mjs. That counts the work of a tick under wallops, and of packing its grains for the GPU, and fails if either grows by a quarter, or if the page loses its Wasm. It doesn't count the rest of the drawing.

## The code

| In site/src | |
|-|-|
| rules/ | Grains, dunes and shocks. Start with wall.stet, and then grain.stet |
| engine.stet | The page's way to the wall, which it keeps in Wasm |
| world.stet, scene.stet | One ticks everything, and the other draws it |
| jobs/ | The six jobs, an attempt at one, and the bests |
| visit.stet | The shop's world, and the attempt that's shown in its place |
| taking_back.stet | The proof that a blow can be taken back, however much later |
| art/ | The flat shapes and letters that everything is painted with. There are no images |
| programs/ | The twelve pictures |
| shop/, repairman/ | The furniture and the man |
| app.stet, page/ | The page, its controls and its sound |

The grains move on the CPU, as Wasm, and the GPU only draws. So if a browser takes its GPU away, the shop waits and loses nothing. Blows that are asked for or taken back meanwhile are ignored, but the sliders and switches still count, and a job can be opened or left.

The page uses Stet's look, icons and shortcuts widget, with the browser's own sliders and switches. The book is its dialog and data table, and the bests are its storage's records. A finished job isn't announced by a toast, since that would go by itself, and the offer of the next job has to stay until you leave.
