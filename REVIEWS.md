# Reviews

Of the bugs below, two are still open: "Link copied" covers the controls, and the meter can't be seen in
a high-contrast theme. The others have been fixed, except that a hawk's story and "Go on" can still be cut
short on a small phone.

## 9 January 2027, at 9b6df17

I played the built page in headless Chromium, with its own key, mouse and touch input. No real phone or
screen reader was tried. Sizes are the window's, and the hillside is the first.

These went right:

- The ticket's eight cases, and a triple click on "Take back".
- Whole autumns of random taps and Backspaces on eight hillsides, from 1 to 999,999. No patch was lost or
  added, and each of the 103 hawks agreed with the daily round, and with the trial's cells for her coat.
- "More below", in 15 windows with five coats and three scroll positions.
- Storage that's damaged, full, blocked or written by another tab, odd `?hill=` values, Back with a diary
  entry open, keys pressed behind dialogs, and double clicks on buttons that move.

### Bugs, worst first

1. **On a phone, tapping to molt can throw away the ending and the diary.**
   - *Input:* at 390 by 664, with touch, begin and don't molt. When the hawk catches her on 19 November,
     tap the middle of "Hold to molt" two or three times a second, and keep on for six seconds.
   - *Right:* the ending stays until the player chooses to leave it. The brief promises the diary, and
     nothing can bring it back. A late Space is already kept from doing this.
   - *Seen:* the ending comes by itself, with "Another hillside" just where the molt button was. The first
     tap on it was ignored, but the next one took, about a second after the ending came. The page showed
     the welcome of hillside 762335, and Back gave a new autumn with an empty diary. One tap 0.8 seconds
     after the ending did the same at 320 by 568, 360 by 640, 375 by 667 and 768 by 1024, though not at
     390 by 844.
2. **On an upright phone, "Link copied" covers the controls while the clock runs.**
   - *Input:* at 390 by 844, with touch, begin and touch the link icon. Then hold the middle of "Hold to
     molt" for two seconds, and tap it once.
   - *Right:* she has about six white patches, or else play waits. README.md says that each tap is worth one.
   - *Seen:* she has none. The message lay over the button for 7.7 seconds, which is more than a day of
     the autumn, and it stays for five if it's left alone. At 320 by 568 and 375 by 667 it was seen to
     cover "Take back" and "Try a coat" too.
3. **On a small phone, a hawk's view can come and go off the screen, and taps are lost meanwhile.**
   - *Input:* at 320 by 568, with touch, begin and scroll down to the diary. At 17 seconds, tap "Hold to
     molt" three times.
   - *Right:* the player "sees each passing hawk's view", as the brief says, and so can tell why the
     clock has stopped and taps don't count.
   - *Seen:* the whole view is above the top of the window, and closes unseen. The molt button stays on
     the screen, undimmed, and she ends with 0. Scrolling just far enough to read her daily round is
     enough to hide the verdict and nearly all of the picture.
4. **She goes on molting after the left mouse button is up, if the right one is down.**
   - *Input:* hold "Hold to molt" with the left button for half a second. Press the right button, let go
     of the left, and let go of the right two seconds later.
   - *Right:* she has 1. README.md says that a release lets go of its press, and the right button alone
     never molts.
   - *Seen:* she has 6, which can't be undone.
5. **On a phone, the help opens at its end.** The last session noticed this too.
   - *Input:* touch "How to play" at 320 by 568, 375 by 667 or 568 by 320.
   - *Right:* it opens at its title, since how to molt and how to take back come first.
   - *Seen:* it's scrolled to the bottom, by 698 pixels at the first size, with both of those out of sight.

### For the owner to decide

README.md admits each of these, and I saw each happen.

- **A slip can seldom be taken back unless the taps were very quick.** The ticket allows two seconds, but
  a lone tap turns its patch in 0.4. Five taps 0.4 seconds apart, with Backspace half a second after the
  last, leave her with 5. Part-grown fur shortens that for all the taps that follow. After one tap was
  taken back at 0.35 seconds, each of the next three turned within 0.05. README.md's question is about this.
- **An autumn is lost without warning** by a reload, by Back, or by "Start over", which is next to "Resume".
- **With Faster, a slow tap is a hold.** Five presses of 0.2 seconds gave 6 patches. Slow frames make it
  worse: ten presses of 0.12 seconds gave 11 with the page held to five frames a second, and 12 at four.
  Slowing the processor alone didn't bring that on.
- **A hold can end one patch past the aim,** since its press counts as a tap. Aim for 3, tap three times
  quickly and then hold, and she ends with 4.
- **A screen reader's late click is a second tap.** A press with its click 0.15 seconds later gave 2 patches.

## 9 January 2027, a second review, at e96d4d4

The code is the same as above, so I looked elsewhere and didn't try those five bugs again. I played the
built page in headless Chromium, with its own key, mouse and touch input, and hurried its frames to reach
later days. No real phone, graphics card or screen reader was tried. The hillside is the first unless
others are named.

No proved rule failed, and these went right:

- Tapping out the chart's safest molt on ten other hillsides, from 2 to 999,998. Each ended just as the
  chart had said. For all 160 hawks, the figures and the story agreed with README.md's table of spots,
  worked out afresh from the dots in the picture.
- Playing by keyboard alone, Enter that repeats as play stops, two fingers, a finger that slides off,
  turning the phone during a hold, a frozen tab, and the browser's font at 24 pixels.
- The welcome and the molt button in 32 windows, from 320 by 568 to 2560 by 1300. In none of them does a
  late click on "Go on" land on one of the ending's buttons.
- 700 random keys, clicks and resizes, with no error and no patch lost. A hundred changes of hillside
  took at most 0.3 seconds each, and added about a megabyte to the page's heap.

### Bugs, worst first

1. **If the browser restarts its graphics, the hillside and the hawks' views are gone for the rest of the
   autumn.** A browser may do that when a driver is reset or memory runs short.
   - *Input:* start Chromium with `--enable-gpu --use-angle=swiftshader --enable-unsafe-swiftshader
     --ignore-gpu-blocklist --enable-gpu-rasterization`, so that its graphics process draws the canvas.
     Begin and pause. Send the DevTools command `Browser.crashGpuProcess`, wait eight seconds, and resume.
   - *Right:* the pictures come back, since the browser does give the canvas back, and says so with
     `contextrestored`. The brief promises the hillside and each hawk's view.
   - *Seen:* the hill and the shelters are missing. The lower part of the canvas is black, and the hare
     and the snowflakes leave trails across it. Hawks go on judging her, but their views are plain gray
     discs, from the diary too. "Start over" doesn't mend the hill. A reload or "Another hillside" does,
     but either loses the autumn.
2. **In a high-contrast theme, the meter can't be seen, so nothing shows a slipped tap.**
   - *Input:* emulate `forced-colors: active`, which Windows' contrast themes set. Begin, and tap five
     times quickly. Then press T.
   - *Right:* "The meter marks the patches that are waiting to turn, distinct from white, brown and the
     aim", as the ticket says.
   - *Seen:* in both a dark and a light theme, the meter is just six words under an empty space. The number
     that are waiting isn't shown anywhere else. In the dark one I also opened the trial, whose strips are
     invisible, though it still says "Each strip runs from the least snow to the most."
3. **On a small phone on its side, a diary entry opens with no hare in sight.**
   - *Input:* at 568 by 320, with touch, begin, let the first hawk pass, and touch its entry in the diary.
   - *Right:* it shows that hawk's view, which is what an entry is opened for. The page is meant to fit
     this window.
   - *Seen:* it's scrolled to the bottom, by 313 pixels, and only the picture's lower rim shows. The picture
     is 391 pixels tall in a dialog of 290, so it can't be seen whole at any scroll position.
4. **On many phones on their side, a hawk's view is cut off, and "Go on" is out of sight.**
   - *Input:* at 667 by 375, with touch, begin and wait 17 seconds.
   - *Right:* the view fits over the hill, as it does at both 568 by 320 and 844 by 390. It's there for
     only three to four and a half seconds, which leaves little time to scroll it.
   - *Seen:* only the top edge of "Go on" shows, until the view is scrolled. For the hawk that catches her,
     the button is also hidden at 640 by 360, 740 by 360 and 800 by 360. At 667 by 331 and 844 by 340,
     the story is cut off in mid-sentence too.
5. **On a small upright phone, pausing to study a hawk's view covers it.**
   - *Input:* at 320 by 568, with touch, begin and hold for two and a half seconds. When the first hawk's
     view comes, touch Pause.
   - *Right:* the view stays readable, as it does on a laptop.
   - *Seen:* the pause card lies over the verdict, and over her head and the six patches that stood out.
     At 360 by 640 it covers her ears and half of the verdict. The diary still has the whole view.

### For the owner to decide

- **On an upright phone, opening a diary entry during play loses your place.** At 390 by 664, the page
  jumps from the diary to its top, 615 pixels up, and is still there when the entry is closed. That does
  bring "Resume" into sight.
- **The letter keys depend on the keyboard's layout.** With the event that a Russian layout sends for the
  P key, play didn't pause.
