# One Good Thump

One Good Thump is a game about mending televisions by hitting them. In this repair shop, static is just a picture that has come loose. Twelve sets stand on sagging shelves, and each one's picture is 3,072 colored grains, most of them lying in dunes at the bottom of the screen. Thump a set and its grains leap, and those that pass near their proper place catch and hold. But the shock runs along the shelf, and shakes the other pictures loose.

It's a web page written in Stet. To start it, run this, and open http://127.0.0.1:8080 in a browser that has WebGPU.

    stet run

## How to play

Point at a set, and the repairman rides his ladder to it. Press to wind him up, and let go to land the blow. A click is a tap, which is slow but safe. A press of up to about a second is a thump, which mends more and disturbs the neighbors. A longer one is a wallop, which throws grains into other sets.

You can also choose a set with the arrow keys, and move his fist along it with Shift and left or right. The keys 1, 2 and 3 give a tap, a thump and a wallop, and Z takes a blow back.

Three sliders change the gravity, the springiness of the shelves and how tightly the grains cling. Three switches let him work alone, show a close-up and turn on the sound. The job book has six jobs, in which you mend certain pictures in as few blows as you can.

Try the first job like this:

1. Click "Job book", and press Enter to open The six o'clock news. Keep the pointer off the picture from here on, since pointing would change his aim.
2. Press 2. Three seconds later, the line under the picture says "At the news: 1,760 grains to go."
3. Press 2 six more times, three seconds apart. The line counts down through 1,424, 810, 434, 89 and 3, and then says "At the news: whole."
4. The newsreader starts to talk, and the page says "★★★ Done in 7. A new best!"

## What is proved, and what is only tested

    stet prove            # checks the proofs
    stet test             # needs Chromium
    stet test --scripts   # also measures the built page, and needs Python

The heart of the game is proved for every wall and every run of blows. That covers what can happen to a grain, how a shock weakens, that patience always works, which blows the repairman lands, taking a blow back, and a job's count, stars and best. In the rules below, **each sentence in bold is proved,** and the rest rely on the tests.

These things are only tested:

- Getting what you do to the repairman is only tested. That covers whether a key, a press or a button reaches him just once, with the aim and strength that you chose, and timing a press or calling it off.
- Amounts and times are only tested, unless they're in bold. That covers how many grains a blow raises, frees or throws, how high they leap, and how much each slider does. It covers his ride too, and so whether a waiting blow does land.
- All that you see is only tested, including the grains' colors on the screen, the counts and stars as they're shown, the camera, and the layout on phones.
- Each job's title, par, wanted sets and starting wall are only tested, and so is saving the bests.

The proofs take the sets' places along the shelves, and the grains' first colors, as given. They don't rule out a crash or a hang, except that patient tapping is proved to end, and not to crash unless a column is 2^56 grains deep. Elsewhere, an index or a range that the compiler couldn't prove is checked at run time.

The tests only check that the sound runs without an error. A job that's slow to open, and storage that's blocked and then allowed, were only tried by hand. The page has only been run in Chromium, with a software GPU and emulated touch.

## The rules

A tick is one step of the world, and the page runs 60 in a second. A jolt is what one column of grains feels as a shock passes under it.

### Grains

- **No grain is ever lost. There are always 36,864, and each is inside a screen or on its way between two.**
- **Every grain keeps its color and has exactly one home, which no other grain shares. It can only be held in its own set.** It starts with the color of that home in its set's program.
- **A grain that's leaping from a heap, or falling, catches if it comes within reach of its home, even between two ticks. That reach is from one to three cells. No other grain catches,** such as one that's hopping between sets, rolling down a dune, or still rising from being shaken free.
- **Each dune is as deep as the grains that lie in it.**
- **Each set's counts of held, heaped, moving and stray grains are never out of date. Those that are home, loose and astray add up to 36,864.**
- A picture is whole just when all its grains are home, and then it starts to play.

### Blows and shocks

- **A wind-up of up to 12 ticks, or a fifth of a second, is a tap, and none of up to 60 ticks is a wallop.** The keyboard has just three strengths, where a pointer has all those between. The keys can aim to within half a fist of anywhere that a pointer can.
- **Of any two columns that a shock jolts, the one that's farther from the blow gets the weaker jolt. Distance is measured the shortest way along planks and uprights, and a grain at rest feels only its own column's jolts.** Each screen is taken to be in the middle of its cabinet, so the hardest jolt can be nine columns to one side of the fist.
- Each blow on a set improves its loose grains' aim, most of all under the fist, and they leap higher than a neighbor's do for the same jolt. Three good thumps raise about half a picture, and shake scraps out of its neighbors. Which grains come free is partly luck.
- **Taps never shake a grain free, however many overlap, and nor do thumps on the grain's own set,** which his hand steadies.
- **No blow but a wallop can take a grain farther from its own set.** A wallop throws scraps into the next set, where they swirl and sink. Strike that set, and they hop toward their own.
- **Patient tapping always brings every picture back. Start from any wall, with the sliders left anywhere, and let it settle. Give each set in turn the same tap, waiting for the grains each time. Within 30 rounds, every grain is held at its home.**

### The sliders

- Gravity changes how high grains leap and how fast they fall.
- Springiness changes how far a shock carries. **More of it never weakens a shock.**
- Cling changes how near a grain has to pass. **More of it never shortens a grain's reach.** It also makes a grain harder to shake free, which protects a struck set's neighbors.

### The repairman

- **He lands only blows that he has taken on, whether yours or his own. Each lands at most once, in order, and where he was aimed when he took it. The wall gets each blow that he lands, and no others.**
- **He forgets no waiting blow, unless you take back or leave the wall.** You leave a wall when you open a job, start it again or go back to the shop.
- **He ignores a new blow just when three are waiting.** He reaches any set and lands a blow within a second and a half, and keeps up with one every 16 ticks. So of 20 clicks at six a second he lands 15, and he stops soon after you do.
- While "Works alone" is on, he sets to work once you've left him for ten seconds, or two as the shop opens. Switching it on in the shop ends that wait, and moving a slider doesn't stop him.
- Until you strike, the wall is his. With the sliders at their middles, he thumps and taps it whole in a little over five minutes, admires it, and gives it one more for luck.
- **The wall becomes yours just when he takes a blow from you, and stays yours, even if that blow is called off, dropped or taken back.** So pointing, the arrows, the sliders and the switches don't make it yours, and nor does a press that's called off or a blow that's ignored.
- **Once your first blow has landed, every blow that he lands unasked is a tap.** A hard blow that he had already let fly lands before your first. He only starts on a tap while some grain lies in a heap, since those in the air may yet catch. His taps bring all twelve back within ten minutes, and then he just admires them.

### Taking it back

The button "Take it back", or the key Z, undoes a slip of the hand, in the shop or in a job.

- **It leaves every grain exactly as it was just before your latest blow landed, and the dunes, the shocks and the next blow's luck too. Any taps that he has made since are undone.** Grains that were in mid-air, and earlier shocks, carry on from there.
- **It goes back one blow only. There's then nothing to take back until another of yours lands.**
- **While a blow of yours is waiting, it calls off the waiting blows, and leaves the wall alone. Use it again to take back the last one that landed.**
- **Either way, he drops his wind-up and every waiting blow, even his own, and starts his ten seconds' wait again.**
- **It never changes his aim, or whether he may work alone.** The sliders and the other switches stay as you have them too.
- **With nothing to take back or call off, it changes nothing, even a press that's held.** The button is then greyed.
- **Each wall has its own blow to take back, and an attempt at a job starts with none.**

### Jobs

You can open any job in the book. Just looking in the book stops nothing, but the keys don't reach him while it's open.

| Job | The wall at the start | To be whole | Par |
|-|-|-|-:|
| The six o'clock news | As the shop opens | The news | 8 |
| Both ends | As the shop opens | The cartoon and the cooking show | 16 |
| Neighbors | As the shop opens | The news and the football | 20 |
| Mind next door | The test card as the shop opens, and the rest whole | All twelve | 12 |
| Away match | A whole wall, settled after the key 3 on the middle of the football | The football | 20 |
| Closing time | As the shop opens | All twelve | 130 |

- **A job starts with the same wall and repairman each time, whatever was done before.** The wall is at rest, and he's aimed at the middle of the news.
- The sliders are locked. **A job's wall always runs with them at their middles, except that Mind next door has Springiness 0.**
- **He never works alone in a job.** If you flip that switch there, it counts once you're back in the shop.
- A set is marked, in the picture and on the map, whenever it's wanted and isn't whole, even if you break it after the job is done.
- **The count starts at 0, and each blow that lands counts one, even if you take it back. One that's ignored or called off counts nothing.**
- **The job is done as soon as each wanted set holds all its grains, no blow is waiting and no shock is running.** A press that you're still holding isn't a waiting blow. You can go on striking or take a blow back, but **the job stays done, and its count never changes.**
- **A wall with every grain home finishes any job, once no blow or shock is left.** A test puts that together with patient tapping for each job, and another meets every par by keyboard.
- **You get three stars at par or under, two within one and a half times par, and otherwise one.**
- **Leaving a wall drops his wind-up and every waiting blow, even his own.** An unfinished job records nothing.
- **The shop stands still during a job. Nothing done there changes the shop's wall, whose it is, or the blow that you can take back in it.** So it comes back as you left it.
- **He comes back to the shop with all ten seconds of his wait to go, whatever you did with the switch in the job. Left alone, he lands nothing until they've run out.**

### Bests

- Only the bests are saved, and all tabs share them. A reload starts the shop afresh, and resets the sliders and switches.
- **A job's best is the lowest count among its saved finishes, so another finish never makes it worse. A finish is a new best just when it's lower than all the others, and matching one isn't enough.**
- Each new best is saved under a key of its own, and none is removed, so no tab can write over a better one.
- If the browser can't save bests or read them back, the jobs still play, and the book says that it can't keep them. Once the browser can save, any finish saves every best in the book, even if it's no better, and the warning goes.

### Presses, touches and keys

- Only the latest press counts. A second finger on the picture, or a key that strikes, calls off the one that's being held. A right click lands nothing, and nor does a press that the browser cancels.
- A double click on a button never strikes. Presses on the picture are ignored for half a second after a click or a touch leaves a wall or closes the book, and while a slow job is still opening. **A press that begins in that time does nothing, however long it's held, and leaves any other press alone. Every other press gives the order to wind up.** The keys work at once.
- A touch counts once on "Take it back", and on the buttons that leave a wall, even while another finger is down. While a press is held, it counts as soon as the finger lands.
- A key that's held stops repeating when you take back or leave a wall, so holding Z counts once.
- If the browser takes its GPU away, the shop waits and loses nothing. Blows that are asked for or taken back meanwhile are ignored, and a press that ends then lands nothing. The sliders and switches still count, and a job can be opened or left.

### What the page shows

- The line under the picture says which set he's at. If some of that set's own grains are in other sets, it gives how many, and names the set that has most. **The count and the set are right, and a tie goes to the first, as a page is read.** A grain between sets counts where it's going.
- The close-up comes with a small map of the wall. Touch a set on it to go there without striking. **The close-up turns to each set that you step to or choose on the map, and never turns away from the one that he's aimed at.**
- On an upright phone from 320 pixels wide, all that's under the picture shows whole, with nothing over anything else. The figures and the line always have room for their longest, so the picture keeps its size as they're rewritten. A job leaves the picture two thirds of a phone of 390 by 780.

## Limits

- A near miss of a button strikes the wall.
- Z needs a key that types a Latin z.
- A click can be lighter than the key 1.
- "Job book", "Close", the map and the switches need a finger on its own, and so does closing the book by a touch outside it.
- A phone on its side leaves a job little room, and has none for the line that says where he's at.

## Speed

These are the milliseconds that an average frame takes, as `stet profile` reports them for a page test that presses a key three times a second for ten seconds. Each is the mean of two runs, in Chromium at 1280 by 720 on a four-core Xeon, without the GPU's drawing. A frame has 16.7 to spend.

| The key gives | Milliseconds |
|-|-:|
| No blow | 5.2 |
| Taps | 7.1 |
| Wallops | 9.0 |
| Wallops at full Springiness | 9.3 |

Opening a job takes about a quarter of a second, or 0.4 seconds for Away match, whose wall has to settle first. Each blow of yours copies the wall as it lands, so that it can be taken back, and just one copy is kept for each wall.

`stet test --scripts` runs site/test/wallop_cost.mjs. That counts the work of a tick under wallops, and of packing its grains for the GPU, and fails if either grows by a quarter, or if the page loses its Wasm. It doesn't count the rest of the drawing.

## The code

| In site/src | |
|-|-|
| app.stet, pacer.stet | The page, and the clock that turns its frames into ticks. Start here |
| input/ | How keys, presses and buttons become orders, with a file for each rule. Start with input.stet |
| controls.stet | The orders that a person can give, and where they aim him |
| page/ | The job book, the docket above the picture, the counter under it, the saved bests and the sound |
| visit.stet | The shop's world, and the attempt at a job that's shown in its place |
| jobs/ | The six jobs, an attempt at one, and what a best is |
| world.stet | One wall, with its furniture and its repairman, which obeys orders and ticks |
| taking_back.stet | The proof that a blow can be taken back, however much later |
| engine.stet | The page's way to the wall, which it keeps in Wasm |
| rules/ | Grains, dunes and shocks, whose state is all in whole numbers. Start with wall.stet, and then grain.stet |
| scene.stet, pictures.stet, camera.stet | Drawing the world, drawing its grains, and the part that's shown |
| shop/, repairman/, programs/ | The furniture, the man and the twelve pictures |
| art/ | The flat shapes and letters that everything is painted with. There are no images |
| page_tests/ | The tests that play the page in a browser, with a file for each subject |
| test_helpers/ | Opening the page, ticking a world without it, and the tests' own figures for where the sets stand |
| wallops.tests | The recorded path of every grain through thirty wallops |

Other tests lie beside the module that they check, and the scripts that measure the built page are in site/test. The grains move on the CPU, and the GPU only draws.

The page uses Stet's look, icons and shortcuts widget, with the browser's own sliders and switches. The book is its dialog and data table, and the bests are its storage's records. A finished job isn't announced by a toast, since that would go by itself, and the offer of the next job has to stay until you leave.
