# The Changing Coat

This is a game about when a hare should turn white. Snow comes and goes over a hillside for 24 days,
while she makes her daily round of three shelters and 16 hawks pass over. You have one button, which
spreads white fur from her ears and feet toward her back, and no patch can turn brown again. Your job
is to get her to the winter with as few hawks as possible seeing her.

It's a web page written in Stet, whose pages are experimental. It has been tried only in Chromium.

    stet run --watch    # serves it at http://127.0.0.1:8080, and needs node
    stet test           # checks the code and runs its tests, many of them in Chromium
    stet test --scripts # also tries odd clicks, keys, audio and graphics on the built page
    stet prove          # proves the claims
    stet release        # writes the site to site/dist

## Playing an autumn

Hold **Hold to molt**, or Space, to whiten her 40 patches, or tap it to turn one. The meter shows her
coat, with the patches that are waiting to turn in blue. **Take back**, or Backspace, undoes a slipped
tap. P pauses, and F turns **Faster** on or off. An autumn takes about three minutes.

The **forecast** gives a range of snow for each of the next four days. Snow settles from the summit
down, and the dots on each little hill are her resting places. **Her daily round** says which fur each
shelter shows. The high one shows what whitens first, so a half-white coat can suit a half-white hill.
**Try a coat**, or T, opens the trial, which sets a whiter coat against the forecast and lets you aim
for it. Each hawk stops the clock to show its view, and the **diary** keeps them all. At the ending, a
chart sets your molt beside the safest one that the autumn allowed.

The hillside's number is its seed, and is in the address, as in `?hill=7`. Try this on the first one:

1. Open http://127.0.0.1:8080, choose "Begin the autumn", and tap Space three times at once.
2. Wait for about two and a half minutes, until the top bar says "17 November, morning".
3. Put Space down within half a second, and keep it down to the end.

The ending says "She saw the winter in", with 12 unseen, 3 second looks and 1 narrow escape. If you had
no score there, it also says "Your best here: unseen by 12 hawks, with 1 narrow escape."

## Limits

- An autumn that's under way isn't saved. A reload, the browser's Back and "Start over" each lose it,
  diary and all, and the page doesn't ask first.
- A tap by itself turns its patch in 0.4 seconds, and sooner with Faster or on part-grown fur. So only
  one that waits behind others can be taken back for long.
- With Faster a patch takes 0.16 seconds, so a slow tap may be a hold. The help warns of that.
- A screen reader's click that comes more than a tenth of a second after its press is a second tap.
- On an upright phone, "Link copied" covers the molt button while the clock runs.
- A high-contrast theme hides the meter and the trial's strips.
- On a small phone, a hawk's story may be cut short or left out. On its side, the ending has to be
  scrolled to reach its buttons.
- On an upright phone, opening a diary entry during play scrolls the page to its top.
- On an upright touch screen from 481 to about 540 pixels wide, the page may scroll sideways.
- P, F and T need a Latin keyboard layout.

## The rules, and which are proved

What's under **Proved** holds for every input, by a proof or by the compiler's check of which code can
call what. Three things are only tested for every rule: that a key, click or touch reaches the game,
how long things take in real seconds, and what the page shows.

A *tick* is one step of the game's clock, and a patch takes eight to grow. A press is a *tap* until it
has been down for longer than that, and then it's a *hold*. A *bare click* is a click with no press of
its own, which a screen reader may send.

### 1. She only whitens, and only when you press

**Proved.** No patch turns brown, except by starting over, which only the pause card, the ending and a
change of hillside can do. Only the molt button and Space can press, and only the clock can let a tick
go by. Until she's all white or the autumn ends, each tick grows the same amount of fur while the button
is held or a tap is waiting, and none otherwise. So no way of pressing is faster than holding.

Only a press holds the button, and once the game hears its release, just that press ends. A key is let
go even if it comes up under another name. An auto-repeat isn't a press, and nor is a key that goes down
under Command, which hides releases.

**Only tested.** A key that goes down with Ctrl or Alt isn't a press either, and Command ends a key's
hold. Only a mouse's left button molts, and it starts a press only if no other is down. Letting it go
ends the press, whatever the others are doing. Faster quickens the days and the molt alike, and lasts
until you start over. Once she's all white, the days go faster by themselves.

### 2. Each tap is worth one patch

**Proved.** While the clock runs, a press adds one to the white patches that she'll end with, up to 40,
whatever is waiting already. So does a bare click, but a press and its own click add just one between
them. Time spent holding counts toward what's waiting, and neither letting go nor time going by takes a
tap away.

A press during a hawk's view adds one only if it's still down when the view closes. *Stopping play* is
pausing, starting over or reaching the ending. It ends every press and drops the waiting taps, though a
pause keeps the fur that has grown. The number of patches that are waiting is what she'd end with if
you let go now, less what she has.

**Only tested.** A press's own click is the first one within a tenth of a second of its going down or
coming up. A press that outlasts a hawk's view does count. The button says that she's whitening until
all that's waiting has grown, but not during a view. A screen reader gets the number that are waiting
after her count.

### 3. Taking back removes the latest tap, and nothing else

**Proved.** It works just when a patch is waiting, no press is down, and the latest tap that the game
remembers went down at most two seconds ago. Otherwise it changes nothing. She ends with exactly one
patch fewer, or still with 40 if she had a tap to spare. The game forgets only that tap, so doing it
again takes back the one before on the same terms. It never pauses, and it leaves alone her fur, her
aim, the weather, and the hawks' records and views.

A tap or a bare click that counts while the clock runs becomes the latest, and stopping play forgets
them all. Only Backspace and its button take back, and Backspace does so at most once for each press,
never for an auto-repeat.

**Only tested.** The game forgets a hold and the taps before it, but not a tap that goes down after the
hold does. Time in a hawk's view doesn't count toward a hold. The two seconds are real ones, at either
speed and during a view. A press that outlasts a view has them from when it went down, and one that's
let go during the view is passed over. Holding Enter on the button takes back just one tap, and the
button is dimmed when there's none to take.

### 4. An aim only ends a hold

**Proved.** No control but the trial sets an aim or clears it, and doing so changes nothing else in the
game. An aim is always whiter than she is, and a new one replaces the old. When she reaches it, and not
before, it's cleared and no press holds the button any longer. Time spent holding never takes her past
it. Waiting taps can, and the press that begins a hold counts as one of those. No press, pause or
hawk's view changes an aim, and starting over or the ending clears it.

**Only tested.** The aim is the slider's coat, and the meter marks it, in two colors if its patch is
also waiting. A press that an aim has ended is still down until it really comes up, and can still
become a hold.

### 5. A hawk judges only exposed fur, against the ground immediately around it

**Proved.** It judges her coat, her place and the snow as they are at that moment. Its verdict is the
same however you change hidden fur, or ground that's more than nine columns or rows from the middle of
the hare, who is 13 columns long. It looks at a ring of 24 spots, and an exposed patch stands out just
when fewer than two of that patch's five spots have its color. The hawk looks again at 4 such patches,
and dives at 10. So on ground of one color, she's unseen if all her exposed fur has that color.

**Only tested.** Tests check which patches each shelter exposes, and that a patch's five spots are
these. They're the one that's nearest to the patch's middle, and the two on each side of it along the
ring, which aren't always the five nearest.

A hawk's view draws the spots as dots. Number them clockwise from 1 to 24, starting with the middle one
of the five along the top. Number the patches in the order in which they whiten. If two spots are
equally near, the one with the lower number is taken.

| Part | Patches | The nearest spot to each, in order |
|-|-|-|
| ears | 1–6 | 2, 3, 2, 4, 4, 4 |
| feet | 7–10 | 10, 13, 11, 14 |
| face | 11–16 | 7, 7, 7, 7, 7, 5 |
| rump | 17–23 | 17, 16, 17, 14, 16, 17, 14 |
| flanks | 24–31 | 10, 12, 13, 14, 12, 12, 13, 14 |
| back | 32–40 | 19, 12, 19, 13, 13, 21, 2, 1, 24 |

So spots 2 to 6 count for patch 4. The ring joins up, so for patch 1 they're 24, 1, 2, 3 and 4.

### 6. Every hawk is recorded, and the fourth dive ends the autumn

**Proved.** Each hawk that has come is on record, once and in order, and its record never changes. Each
one stops the clock, and the view is given that hawk's record. Its diary entry has its verdict and its
figures. The daily round works out what a hawk would find where she is now, and judges her other places
with the same coat and snow.

She escapes three dives, and only the fourth catches her. An autumn is over just when she's caught or
the 24 days are up. No tick goes by after that, and neither the ending nor a score comes before it. A
score counts her escapes and the hawks that never saw her, and there's none if she was caught. It
replaces the hillside's best just when it has fewer escapes, or as few and more of those hawks.

**Only tested.** A view closes by itself after 3 seconds if she was unseen, and otherwise after 4.5, at
either speed. The ending does come, and the browser then saves the score.

### 7. The weather is fixed by the seed, and the forecast is vague but honest

**Proved.** A *season* is the weather, the hillside and the hawks' times. It's made from its seed and
nothing else, and play never changes it. So two hares in one season have the same snow at the same
moment, whatever their coats. Each range in the forecast holds that day's depth at noon, to the nearest
centimeter. It's at most 5 cm wide for tomorrow and 3 cm wider for each day after, and only narrows as
its day comes nearer.

**Only tested.** Seasons stay the same from one version of the page to the next. That's checked in full
for six hillsides, and for the hawks' times on the first hundred.

### 8. Every autumn can be got through without a dive

**Proved.** A hare who follows the chart's safest molt, tick by tick, sees the winter in with no dive,
and has 10 to 30 white patches for at least three hawks. No hare who meets all 16 has fewer dives, or as
few and fewer second looks. That a molt with no dive exists is checked each time a season is dealt,
since seasons are drawn from the seed until one passes.

**Only tested.** One does pass, which slow/every_seed.stet tries for all 999,999 seeds. A player's
presses can match the safest molt, which is tried on the first hillside.

### 9. The trial is honest, and gives nothing away

The trial has a row for each of her places, in the order of her day. A forecast day's cell gives a range
of snow, and the fewest and most patches that would stand out, with their verdicts.

**Proved.** If she has a cell's coat when a hawk comes at that place and time, the number of patches
that stand out is within the cell's range, however play goes on. Both ends of that range come from some
depth in the cell's range of snow, which holds the depth that really comes. At noon that's the
forecast's range. In the morning it's from 5 cm under that to 4 over, and in the evening from 4 under
to 5 over, within 0 to 30. A cell's coat is the trial's, or else the whitest that there's time to grow,
counting part-grown fur. "Now" judges the trial coat on the snow that's lying.

Two autumns with the same hillside, time, coat, lying snow and forecast get the same cells, whatever
snow and hawks are to come. The trial can't press, let a tick go by or start over.

**Only tested.** Its slider runs from her count to 40, and starts at her aim if she has one. A cell says
"only 23 by then" if the coat can't be grown in time, and gives equal ends once. Its strip is colored by
the verdict at each millimeter, and a screen reader gets that in words. An upright phone has the places
across and the days down, and the table says "More below" just when there is. The trial opens at any
time before the autumn is over, which rules out the view of the hawk that caught her. Clearing an aim
leaves it open, and changing hillside closes it.

### 10. The page keeps the game in sight, or else pauses it

**Only tested.** Opening the help, the trial or a diary entry pauses. Each opens at its beginning with
"Close" in sight, and Escape closes it too. Leaving the window, opening the browser's menu or dragging
some text also pauses, since the page can't hear a key come up then.

A hawk's picture and verdict are in sight in any window, and the pause card keeps below them. A story
that's too long for the hill scrolls by itself. If the hill has scrolled away, it comes to the top of
the window until the view closes, and the page doesn't move. At the ending the molt button stays where
it was and does nothing, so a late press lands on it and the ending's own buttons work at once. On an
upright phone the page scrolls to bring those above it.

### Where the proofs and the tests stop

- No claim says what a view draws. Page tests play whole autumns, interrupt presses, read back figures
  and pixels, and try windows from 320 by 568 up, either way round. Other tests check that snow is drawn
  on the spots that hawks take for snow, and that a shelter's outline covers just the patches that it
  hides. The meter's colors have only been looked at, and no test listens to the sounds.
- The claims about a game cover its methods. Only play.stet can change the page's game, and it can't
  make a second one, but no claim would stop it from putting back an earlier copy. So a page test counts
  her patches after each kind of interruption.
- The claims about handlers rest on Stet's model of a page, which is experimental. Most claims are about
  calls that return, and it isn't proved that the page never panics.
- The scripts in test/ send the built page bare clicks, lost releases and a mouse's three buttons. They
  also take away its audio and clipboard, and check that its pictures come back after their canvases are
  wiped or Chromium's graphics crash. No real phone, screen reader, Mac keyboard, browser's menu or
  graphics card has been tried.

## The code

| In site/src | What it holds |
|-|-|
| rules/ | The rules and their claims are plain values and functions here, and game.stet is the way in. The page runs none of molts.stet or proofs/, which serve the claims about the safest molt. |
| app.stet | It lays out the page, and its claims say which handlers may call the game's methods. |
| play.stet | It holds the one `Game`, which controls.stet and clock.stet drive. |
| hills.stet, sound.stet | These have the address and the scores, and the sounds. |
| views/ | Each part of the page has its styles and its page tests beside it. The colors and the frame that they share are in site/style.css. |
| art/ | This draws on the canvases. |

The code uses the words above, with a few of its own. A hawk's record is a `Pass`, the number of
patches that stand out is `glare`, a place in the daily round is a `Prospect`, and the safest molt is a
`Plan`.

The page uses Stet's look, icons, dialog, toasts and tooltips. It leaves extra/data_table, since the
trial's table has three fixed rows with nothing to sort or search, needs a header for each row, and
turns on its side on a phone. The forecast and the round aren't tables, but a few fixed pictures with
captions. It leaves widgets/shortcuts, which hears presses but not releases, and the main key here is
held. "Take back" has no tooltip, since that covered the meter.
