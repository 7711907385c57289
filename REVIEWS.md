# Reviews

## 9 January 2027, at 9b6df17

I played the built page in headless Chromium, with its own key, mouse and touch input. No real phone or
screen reader was tried. Sizes are the window's, and the hillside is the first.

These went right:

- The ticket's eight cases, and a triple click on "Take back".
- Whole autumns of random taps and Backspaces on eight hillsides, from 1 to 999,999. No patch was lost or
  added, and each of the 103 hawks agreed with the daily round, and with the trial's cells for her coat.
- "More below", in 15 windows with five coats and three scroll positions.
- Storage that's damaged, full, blocked or written by another tab, odd `?hill=` values, Back with a diary
  entry open, keys pressed behind dialogs, and double clicks on buttons that move.

### Bugs, worst first

1. **On a phone, tapping to molt can throw away the ending and the diary.**
   - *Input:* at 390 by 664, with touch, begin and don't molt. When the hawk catches her on 19 November,
     tap the middle of "Hold to molt" two or three times a second, and keep on for six seconds.
   - *Right:* the ending stays until the player chooses to leave it. The brief promises the diary, and
     nothing can bring it back. A late Space is already kept from doing this.
   - *Seen:* the ending comes by itself, with "Another hillside" just where the molt button was. The first
     tap on it was ignored, but the next one took, about a second after the ending came. The page showed
     the welcome of hillside 762335, and Back gave a new autumn with an empty diary. One tap 0.8 seconds
     after the ending did the same at 320 by 568, 360 by 640, 375 by 667 and 768 by 1024, though not at
     390 by 844.
2. **On an upright phone, "Link copied" covers the controls while the clock runs.**
   - *Input:* at 390 by 844, with touch, begin and touch the link icon. Then hold the middle of "Hold to
     molt" for two seconds, and tap it once.
   - *Right:* she has about six white patches, or else play waits. README.md says that each tap is worth one.
   - *Seen:* she has none. The message lay over the button for 7.7 seconds, which is more than a day of
     the autumn, and it stays for five if it's left alone. At 320 by 568 and 375 by 667 it was seen to
     cover "Take back" and "Try a coat" too.
3. **On a small phone, a hawk's view can come and go off the screen, and taps are lost meanwhile.**
   - *Input:* at 320 by 568, with touch, begin and scroll down to the diary. At 17 seconds, tap "Hold to
     molt" three times.
   - *Right:* the player "sees each passing hawk's view", as the brief says, and so can tell why the
     clock has stopped and taps don't count.
   - *Seen:* the whole view is above the top of the window, and closes unseen. The molt button stays on
     the screen, undimmed, and she ends with 0. Scrolling just far enough to read her daily round is
     enough to hide the verdict and nearly all of the picture.
4. **She goes on molting after the left mouse button is up, if the right one is down.**
   - *Input:* hold "Hold to molt" with the left button for half a second. Press the right button, let go
     of the left, and let go of the right two seconds later.
   - *Right:* she has 1. README.md says that a release lets go of its press, and the right button alone
     never molts.
   - *Seen:* she has 6, which can't be undone.
5. **On a phone, the help opens at its end.** The last session noticed this too.
   - *Input:* touch "How to play" at 320 by 568, 375 by 667 or 568 by 320.
   - *Right:* it opens at its title, since how to molt and how to take back come first.
   - *Seen:* it's scrolled to the bottom, by 698 pixels at the first size, with both of those out of sight.

### For the owner to decide

README.md admits each of these, and I saw each happen.

- **A slip can seldom be taken back unless the taps were very quick.** The ticket allows two seconds, but
  a lone tap turns its patch in 0.4. Five taps 0.4 seconds apart, with Backspace half a second after the
  last, leave her with 5. Part-grown fur shortens that for all the taps that follow. After one tap was
  taken back at 0.35 seconds, each of the next three turned within 0.05. README.md's question is about this.
- **An autumn is lost without warning** by a reload, by Back, or by "Start over", which is next to "Resume".
- **With Faster, a slow tap is a hold.** Five presses of 0.2 seconds gave 6 patches. Slow frames make it
  worse: ten presses of 0.12 seconds gave 11 with the page held to five frames a second, and 12 at four.
  Slowing the processor alone didn't bring that on.
- **A hold can end one patch past the aim,** since its press counts as a tap. Aim for 3, tap three times
  quickly and then hold, and she ends with 4.
- **A screen reader's late click is a second tap.** A press with its click 0.15 seconds later gave 2 patches.
