# The Changing Coat

A game about when a hare should turn white. Snow comes and goes over a hillside for 24 days, while
she makes her daily round of three shelters and 16 hawks pass over. You have one button. Holding it
spreads white fur from her ears and feet toward her back, and no patch can turn brown again.

    stet run --watch    # serves it at http://127.0.0.1:8080
    stet test           # checks the code and runs its tests, many of them in Chromium
    stet test --scripts # also tries odd clicks, keys, audio and graphics on the built page, which needs node
    stet prove          # proves the claims
    stet release        # writes the site to site/dist

It's written in Stet, whose pages are experimental. It has been tried only in Chromium.

## How to play

- Hold **Hold to molt**, or Space. A tap turns one patch, and quick taps wait their turn. All 40
  take a little over two days. P pauses, and F makes the days go faster. An autumn takes about
  three minutes.
- The meter marks the patches that are waiting in blue. **Take back**, or Backspace, takes back your
  latest tap within two seconds, unless its patch has turned.
- The **forecast** gives a range of snow for each of the next four days. Snow settles from the
  summit down, and the dots on each little hill are her resting places.
- **Her daily round** says which fur each shelter shows, and what a hawk would make of her there
  now. The high shelter shows what whitens first, so a half-white coat can suit a half-white hill.
- **Try a coat**, or T, pauses and sets a whiter coat against the forecast. **Aim for this coat**
  marks it on the meter, and a hold then stops by itself when she gets there.
- Each hawk stops the clock to show **its view**. The **diary** keeps them all, to open again.
- At the end, a chart sets your molt beside the safest one that the autumn allowed.

The hillside's number is its seed, and is in the address, as in `?hill=7`. The browser remembers
your best autumn on each.

## Limits

- An autumn that's under way isn't saved. A reload, the browser's Back and "Start over" each lose
  it, diary and all, and the page doesn't ask first.
- A tap can't be taken back once its patch has turned, since no patch turns brown again. A tap by
  itself turns in 0.4 seconds, and sooner with Faster or on part-grown fur, so only one that waits
  behind others gets the whole two seconds.
- A press that outlasts a patch is a hold at either speed. Faster quickens the molt too, so a patch
  then takes 0.16 seconds in place of 0.4. The help warns of that.
- A screen reader's click that comes more than a tenth of a second after its press is a second tap.
- On an upright phone, "Link copied" covers the molt button while the clock runs.
- A high-contrast theme hides the meter and the trial's strips.
- On a small phone, a hawk's story may be cut short or left out. On its side, the ending has to be
  scrolled to reach its buttons.
- On an upright phone, opening a diary entry during play scrolls the page to its top.
- On an upright touch screen from 481 to about 540 pixels wide, the page may scroll sideways.
- P, F and T need a Latin keyboard layout.

## The rules that it keeps

The first three are the brief's. They're kept in site/src/rules, which has no vars or views. The page
keeps its play in one `Game`, and the claims at the top of site/src/app.stet say which handlers may
call its methods.

A *tick* is one step of the game's clock, and a patch takes eight to grow. A *bare click* is a click
with no press of its own, which a screen reader may send.

For every rule, three things are only tested: **that a key, click or touch reaches the game, how long
things take in real seconds, and what the page shows.**

1. **The number of white patches never falls during an autumn, and only a press raises it.**
   *Proved:* no patch turns brown, except by starting over. Only a press or a bare click starts a molt,
   and fur grows only while the clock runs. Only a press holds the button down, and once the game hears
   its release, just that press ends. A key is let go even if it comes up under another name. A key that
   goes down under Command, which hides releases, isn't a press.
   *Checked by the compiler:* only the keyboard and the molt button can press, and only the clock can let
   a tick go by. Only the pause card, the ending and a change of hillside can start over. It's proved that
   Space is the only key that molts from anywhere on the page.
   *Only tested:* that the molt stops when a release might be missed, as when Command goes down during a
   hold or the browser takes the keyboard away, and when a mouse's left button comes up before its others.
2. **A hawk judges only exposed fur, against the ground immediately around it.**
   *Proved:* its verdict is the same however you change hidden fur, or ground that's more than nine
   columns or rows from the middle of the hare, who is 13 columns long. It judges her coat, her place and
   the snow as they are at that moment. An exposed patch stands out just when fewer than two of its five
   spots of ground have its color. The hawk looks again at 4 such patches, and dives at 10. So on ground
   of one color, she's unseen if all her exposed fur has that color.
   *Only tested:* which patches each shelter exposes, and that each patch's spots are those in the table
   below.
3. **The weather is fixed by the seed, and never reacts to the coat.**
   *Proved:* play never changes the season, which is the weather, the hillside and the hawks' times. Two
   hares in one season have the same snow at the same moment.
   *Checked by the compiler:* a season is made from its seed and nothing else.
   *Only tested:* that seasons stay the same from one version of the page to the next. That's checked in
   full for six hillsides, and for the hawks' times on the first hundred.
4. **The forecast is vague but honest.**
   *Proved:* each range holds that day's depth at noon, to the nearest centimeter. It's at most 5 cm
   wide for tomorrow and 3 cm wider for each day after, and only narrows as its day comes nearer.
5. **Every autumn can be got through without a dive, and no molt beats the safest one on the chart.**
   *Proved:* a hare who follows the safest molt, tick by tick, sees the winter in with no dive, and has
   10 to 30 white patches for at least three hawks. No hare who meets all 16 has fewer dives, or as few
   and fewer second looks. That a molt with no dive exists is checked each time a season is dealt, since
   seasons are drawn from the seed until one passes.
   *Only tested:* that one does pass, which slow/every_seed.stet tries for all 999,999 seeds, and that a
   player's presses can match the safest molt, which is tried on the first hillside.
6. **Each tap is worth one patch,** unless it's taken back, play is stopped first or she's already all
   white. A press that lasts longer than a patch takes is a hold, and may be worth more.
   *Proved:* while the clock runs, a press adds one to the white patches that she'll end with,
   whatever is waiting already. So does a bare click, but a press and its own click add just one
   between them. Neither letting go nor time going by takes one away. A press during a hawk's view
   adds one only if it's still down when the view closes, and stopping play drops all that's waiting.
   *Only tested:* that a press that outlasts a hawk's view does count.
7. **However you press, she never whitens faster than with the button held down.**
   *Proved:* until she's all white or the autumn ends, each tick grows the same amount of fur while
   the button is down or a tap is waiting, and none otherwise. A press that an aim has ended counts
   as let go.
8. **Every hawk is recorded and shown as it judged her.**
   *Proved:* each hawk that has come is on record, once and in order, and its record never changes.
   Each one stops the clock, and the view is given that hawk's record. Its diary entry has its verdict
   and its figures. The daily round works out what a hawk would find where she is now, and judges her
   other places with the same coat and snow.
   *Only tested:* that its picture and verdict are in sight, in any window and wherever the page is
   scrolled, and that the view leaves the page where it was.
9. **The fourth dive ends the autumn, and no earlier one does.**
   *Proved:* an autumn is over just when she has had four dives or the 24 days are up, and no tick
   goes by after that. Only the fourth dive catches her, and neither the ending nor a score comes early.
   A score counts her escapes and the hawks that never saw her, and there's none if she was caught. It
   replaces only a worse one for the same hillside.
   *Only tested:* that the ending does come, that the browser then saves that score, and that a press
   that's meant for the molt button never leaves the ending.
10. **The trial is honest.** If she has a cell's coat when a hawk comes at that place and time, the
    number of patches that stand out is within the cell's range.
    *Proved:* that holds in every season, however play goes on. A cell's range of snow is the forecast's,
    widened as below, and holds the depth that really comes. Its fewest and most patches each come from
    some depth in that range. Its coat is the trial's, or else the whitest that there's time to grow.
    "Now" judges the trial coat on the snow that's lying.
    *Only tested:* the colored strips.
11. **The trial gives nothing away.** It knows no more of the coming snow than the forecast says, and
    nothing of when hawks come.
    *Proved:* two autumns with the same hillside, time, coat, lying snow and forecast get the same
    cells, whatever snow and hawks are to come.
12. **Trying or aiming never changes her coat or the weather, and an aim only ends a hold.** Each tap
    is still worth one patch.
    *Proved:* setting or clearing an aim changes nothing else in the game, and rule 6 holds with an aim
    as without. An aim is always whiter than she is. When she reaches it, and not before, it's cleared
    and every press ends. Time spent holding never takes her past it. Waiting taps can, and the press
    that begins a hold counts as one of those. No press, pause or hawk's view changes an aim, and
    starting over or the ending clears it.
    *Checked by the compiler:* only the trial sets an aim or takes one back, and it can't press, let a
    tick go by or start over.
    *Only tested:* that the aim is the slider's coat.
13. **Taking back removes one tap at most, and every other tap is still worth one patch.**
    *Proved:* she ends with exactly one patch fewer, or still with 40 if she had a tap to spare. The game
    forgets only the latest tap, and rules 1 and 6 still hold. It works just when a patch is waiting, no
    press is down, and the latest tap that the game remembers went down at most two seconds ago.
    Otherwise it changes nothing. A tap that counts while the clock runs becomes the latest, and stopping
    play forgets them all. The number that are waiting is what she'll end with, less what she has.
    *Only tested:* which taps the game goes on remembering, and so that a hold can't be taken back, nor
    the taps before it. Also that a press that an aim has ended is down until it really comes up.
14. **Taking back never pauses play, or changes the weather or a hawk's record.**
    *Proved:* it leaves all of those alone, and her fur, her aim and a hawk's view too. No key but
    Backspace takes back from anywhere on the page. It does so at most once for each press, never for an
    auto-repeat, and never pauses.
    *Checked by the compiler:* only the keyboard and the "Take back" button can take back, and the button
    can't pause.
    *Only tested:* that holding Enter on that button takes back just one tap.

### Where the proofs stop

- No claim says what a view draws, so the pictures, the diary's stories and the chart are only tested.
  Tests check that the snow is drawn on the spots that hawks take for snow, and that each shelter's
  outline covers the middles of just the patches that it hides. Page tests play whole autumns,
  interrupt presses, read back figures and pixels, and check that the controls and the trial fit
  windows from 320 by 568 up, either way round. The meter's colors have only been looked at.
  test/no_sound.mjs checks that notes start only when the sound is on, and that play goes on without
  audio. No test listens to them.
- test/graphics_restart.mjs crashes Chromium's graphics process, on a GPU that's in software, and
  test/wiped_canvases.mjs wipes the canvases one by one and together, on every screen. Both check that
  each picture comes back by itself. No real graphics card has been tried.
- The claims about a game cover its methods. Only play.stet can change the page's game, and it can't
  make a second one. But no claim would stop it from keeping a copy and putting that back later.
  A page test counts her patches after pauses, the help and the other interruptions.
- The claims about handlers rest on Stet's model of a page, which is experimental. Most claims are
  about calls that return, and it isn't proved that the page never panics.
- test/bare_clicks.mjs sends the built page the events that a screen reader may send, with and without
  a press. test/lost_releases.mjs sends it keys whose release is renamed or never comes, and
  test/mouse_buttons.mjs presses a mouse's three buttons in random orders. No real screen reader, Mac
  keyboard or browser's menu has been tried.

## The trial and the aim

The trial opens at any time before the autumn ends, including the welcome. It opens and closes as the
help does. Its slider runs from her count to 40, and starts at her aim if she has one. Its table has
a row for each of her places, in the order of her day. "Now" judges the trial coat on the snow that's
lying, and a forecast day's cell gives:

- The snow that's possible as that rest ends. At noon it's the forecast's range. In the morning it's
  from 5 cm under that to 4 over, and in the evening from 4 under to 5 over, within 0 to 30.
- The fewest and most patches that stand out at any depth that rounds into that range, with their
  verdicts. Equal ends are said once.
- A strip from the least snow to the most, colored by the verdict at each millimeter.
- "only 23 by then", if she couldn't grow the trial coat in time even by holding from now. The cell
  then judges the whitest coat that she could have. Part-grown fur counts toward that.

An upright phone draws the table with the places across and the days down. A screen reader gets the
same rows and columns either way, and each strip in words. Whenever more of the table lies below, its
foot fades and says "More below".

An aim can be any coat that's whiter than hers, and never starts a molt. When she reaches it, it's
cleared, and every press that's down ends as if let go. Waiting taps are still grown, even past the
aim, and a fresh press carries on. A new aim replaces the old, and a pause keeps it. The trial can
clear it, and so does starting over or changing hillside.

## Taking back a tap

The meter marks the patches that would still turn if every press were let go now. Backspace or "Take
back" takes back the latest tap that counted, including a screen reader's click, so she ends with one
patch fewer. Its patch must still be waiting, and it must have gone down at most two seconds ago. Those
are real seconds, at either speed and during a hawk's view. Doing it again takes back the tap before,
on the same terms, but a key's auto-repeat doesn't count. Part-grown fur stays, and so does an aim.

A hold can't be taken back, nor can the taps before it, and nothing can while a press is down. Pausing,
starting over, changing hillside or the ending forgets the taps. When there's nothing to take back, the
button is dimmed, and neither it nor the key does anything.

The ticket left these open:

- A press becomes a hold once it has been down for longer than a patch takes. Time in a hawk's view
  doesn't count toward that, since no fur grows. A tap that goes down after a hold does isn't before
  it, so it can be taken back once both are up.
- A press that an aim has ended is still down until it really comes up, and can still become a hold.
- A press that begins in a hawk's view and outlasts it has its two seconds from when it went down. One
  that's let go during the view never counted, so it's passed over.
- A tap too many for a whole coat is taken back like any other, and the rest still turn her all white.
  So from 38, three taps and one taking back leave her with 40.
- The marks and the taps last through the view of the hawk that caught her, as an aim does.
- A patch that's both waiting and the aim shows both colors. A screen reader gets the number that are
  waiting after her count.

## What the brief left open

- A hawk looks at a ring of 24 spots around her. An exposed patch blends in if at least two of its
  five spots, which are given below, have its color. If 4 patches stand out the hawk looks again,
  and if 10 do it dives.
- She survives three dives, and the fourth ends the autumn.
- Every press is worth one patch, but a key's auto-repeat isn't a press, and nor is a key that goes
  down with Ctrl, Alt or Command. Time spent holding counts toward whatever is waiting, and the button
  says that she's whitening until it's all grown.
- Letting go of a mouse's left button ends its press, whatever the other buttons are doing. They never
  molt, and the left one starts a press only if none of them is down.
- A screen reader's bare click is a tap, unless it's the first click within a tenth of a second of a
  press going down or coming up. Then it's taken to be that press's own, and adds nothing.
- She can't molt while a hawk's view is showing, since the clock is stopped, so the button doesn't
  say that she is. Taps that were waiting are grown afterward. A press that begins during the view
  counts only if it's still down when the view closes.
- A hawk's view lies over the hill. If that has scrolled away, both come to the top of the window
  until the view closes, and the page doesn't move. The pause card keeps below the picture, and a story
  that's too long for the hill scrolls by itself.
- Pausing, starting over or changing hillside drops the taps that are waiting. Opening the help, the
  trial or a diary entry pauses. So does leaving the window, opening the browser's menu or dragging
  some text, since the page can't hear a key come up then. A pause keeps the fur that has grown.
- The help, a diary entry and the trial open at their beginning, with "Close" in sight however far
  they're scrolled. Escape closes them too.
- The trial doesn't open during the view of the hawk that caught her, since the autumn has ended. An
  aim that she never reached is gone at the ending. Clearing an aim leaves the trial open, and
  changing hillside closes it.
- The molt button stays where it was at the ending, and does nothing. So a late press lands on it, at
  any pace, and the ending's own buttons work at once. On an upright phone the page scrolls to bring
  those above it.
- Once she's all white, the days go faster by themselves.
- The best autumn is the one with the fewest escapes, and then the most hawks that never saw her.

### Which five spots count for a patch

They're the one spot that's nearest to the patch's middle, and the two on each side of that spot
along the ring. These aren't always the five nearest to the patch.

A hawk's view draws the spots as dots. Number them clockwise from 1 to 24, starting with the middle
one of the five along the top. Number the patches in the order in which they whiten. If two spots
are equally near, the one with the lower number is taken.

| Part | Patches | The nearest spot to each, in order |
|-|-|-|
| ears | 1–6 | 2, 3, 2, 4, 4, 4 |
| feet | 7–10 | 10, 13, 11, 14 |
| face | 11–16 | 7, 7, 7, 7, 7, 5 |
| rump | 17–23 | 17, 16, 17, 14, 16, 17, 14 |
| flanks | 24–31 | 10, 12, 13, 14, 12, 12, 13, 14 |
| back | 32–40 | 19, 12, 19, 13, 13, 21, 2, 1, 24 |

So spots 2 to 6 count for patch 4. The ring joins up, so for patch 1 they're 24, 1, 2, 3 and 4.

## The code

| In site/src | |
|-|-|
| rules/ | The game, coat, button, taps, weather, hillside, hawks, diary and trial, as plain values and functions |
| rules/molts.stet, rules/proofs/ | Words and proofs for the claims about the safest molt. The page runs none of it |
| art/ | Drawing on the canvas |
| views/ | The parts of the page, each with its styles and its page tests |
| play.stet, hills.stet, sound.stet | The clock, the address and the scores, and the sounds |

The page uses Stet's look, icons, dialog, toasts and tooltips. It leaves extra/data_table, since the
trial's table has three fixed rows with nothing to sort or search, needs a header for each row, and
turns on its side on a phone. The forecast and the round aren't tables,
but a few fixed pictures with captions. It leaves widgets/shortcuts, which hears presses but not
releases, and the main key here is held. "Take back" has no tooltip, since that covered the meter.
