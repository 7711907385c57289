# The Changing Coat

A game about when a hare should turn white. Snow comes and goes over a hillside for 24 days, while
she makes her daily round of three shelters and 16 hawks pass over. You have one button. Holding it
spreads white fur from her ears and feet toward her back, and no patch can turn brown again.

    stet run --watch    # serves it at http://127.0.0.1:8080
    stet test           # checks the code and runs its tests, many of them in Chromium
    stet release        # writes the site to site/dist

It's written in Stet, whose pages are experimental. It has been tried only in Chromium.

## How to play

- Hold **Hold to molt**, or Space. A tap turns one patch, and quick taps wait their turn. All 40
  take a little over two days. P pauses, and F makes the days go faster. An autumn takes about
  three minutes.
- The **forecast** gives a range of snow for each of the next four days. Snow settles from the
  summit down, and the dots on each little hill are her resting places.
- **Her daily round** says which fur each shelter shows, and what a hawk would make of her there
  now. The high shelter shows what whitens first, so a half-white coat can suit a half-white hill.
- Each hawk stops the clock to show **its view**. The **diary** keeps them all, to open again.
- At the end, a chart sets your molt beside the safest one that the autumn allowed.

The hillside's number is its seed, and is in the address, as in `?hill=7`. The browser remembers
your best autumn on each. An autumn that's under way isn't saved, so a reload starts a new one.

## The rules that it keeps

The first three are the brief's. They're kept in site/src/rules, which has no vars or views.

1. **The number of white patches never falls during an autumn.**
   *Proved:* nothing that can be done to an autumn turns a patch brown, and a tick grows the coat
   only if it's told to molt. *Only tested:* that the page molts just when you press, and that a
   brown coat comes back only with a new autumn.
2. **A hawk judges only exposed fur, against the ground immediately around it.**
   *Proved:* its verdict is the same however you change hidden fur, or ground that's more than nine
   grid steps from the middle of the hare, who is 13 long. On ground of one color, the patches that
   stand out are exactly the exposed ones of the other color, and if there are none she's unseen.
   *Only tested:* which patches each shelter exposes, and how mottled ground is judged. A test
   reads the table of spots below, and checks it against the hawk for every patch.
3. **The weather is fixed by the seed, and never reacts to the coat.**
   *Proved:* play never changes the season, which holds the weather, the hillside and the hawks'
   times, and two hares in one season have the same snow at the same moment. The compiler checks
   that a season is made from its seed and nothing else. *Only tested,* on six hillsides: that the
   snow, the hawks and the verdicts stay the same from one version of the page to the next.
4. **The forecast is vague but honest.**
   *Proved:* each range holds that day's depth at noon, and is at most 5 cm wide for tomorrow and
   3 cm wider for each day after. *Only tested:* that a range only narrows as its day comes nearer.
5. **Every autumn can be got through without a chase.** Seasons are drawn from the seed until the
   safest molt has no chase and spends a while half changed, so this is checked for every season.
   *Only tested:* that this molt can really be played, and that the drawing of seasons ends.
6. **Each tap is worth one patch,** unless play is stopped first or she's already all white.
   *Proved:* a press adds one to the white patches that she'll end with, whatever is waiting
   already, and neither letting go nor time going by takes one away. *Only tested:* that each key
   press, click and touch reaches the button once, what a press does during a hawk's view, and that
   stopping play drops the taps that are waiting.
7. **However you press, she never whitens faster than with the button held down.**
   *Proved:* until she's all white or the autumn ends, each tick grows the same amount of fur while
   the button is down or a tap is waiting, and none otherwise. *Only tested:* how fast the ticks
   come, which makes a patch take 0.4 seconds, or less when the days are hurrying.

Nothing about the pictures, the words or the page's handlers is proved. Tests check that the snow is
drawn on the spots that hawks take for snow, and that each shelter's outline covers the middles of
just the patches that it hides. Page tests play whole autumns, interrupt presses, and read back
figures and pixels. A script sends the bare clicks that a screen reader may send. No test listens to
the sounds.

## What the brief left open

- A hawk looks at a ring of 24 spots around her. An exposed patch blends in if at least two of its
  five spots, which are given below, have its color. If 4 patches stand out the hawk looks again,
  and if 10 do it dives.
- She survives three dives, and the fourth ends the autumn.
- Every press is worth one patch, but a key's auto-repeat isn't a press. Time spent holding counts
  toward whatever is waiting, and the button says that she's whitening until it's all grown.
- A screen reader's bare click is a tap, unless it's the first click within a tenth of a second of a
  press going down or coming up. Then it's taken to be that press's own, and adds nothing.
- She can't molt while a hawk's view is showing, since the clock is stopped, so the button doesn't
  say that she is. Taps that were waiting are grown afterward. A press that begins during the view
  counts only if it's still down when the view closes.
- Pausing, starting over or changing hillside drops the taps that are waiting. Opening the help or a
  diary entry pauses, and so does leaving the window. A pause keeps the fur that has grown.
- Once she's all white, the days go faster by themselves.
- The best autumn is the one with the fewest escapes, and then the most hawks that never saw her.

### Which five spots count for a patch

They're the one spot that's nearest to the patch's middle, and the two on each side of that spot
along the ring. These aren't always the five nearest to the patch.

A hawk's view draws the spots as dots. Number them clockwise from 1 to 24, starting with the middle
one of the five along the top. Number the patches in the order in which they whiten. If two spots
are equally near, the one with the lower number is taken.

| Part | Patches | The nearest spot to each, in order |
|-|-|-|
| ears | 1–6 | 2, 3, 2, 4, 4, 4 |
| feet | 7–10 | 10, 13, 11, 14 |
| face | 11–16 | 7, 7, 7, 7, 7, 5 |
| rump | 17–23 | 17, 16, 17, 14, 16, 17, 14 |
| flanks | 24–31 | 10, 12, 13, 14, 12, 12, 13, 14 |
| back | 32–40 | 19, 12, 19, 13, 13, 21, 2, 1, 24 |

So spots 2 to 6 count for patch 4. The ring joins up, so for patch 1 they're 24, 1, 2, 3 and 4.

## The code

| In site/src | |
|-|-|
| rules/ | The coat, button, weather, hillside, hawks and diary, as plain values and functions |
| art/ | Drawing on the canvas |
| views/ | The parts of the page, each with its styles and its page tests |
| play.stet, hills.stet, sound.stet | The clock, the address and the scores, and the sounds |

The page uses Stet's look, icons, dialog, toasts and tooltips. It leaves widgets/shortcuts, which
hears presses but not releases, and the main key here is held. It leaves extra/data_table, since the
forecast and the round are a few fixed pictures with captions, with nothing to sort or filter.
