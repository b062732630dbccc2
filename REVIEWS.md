# Reviews

## 2027-01-08, a second look, at cc7d4bf
One small bug, in a verdict's words. The bug at the lid, in the review below, is still open.

### Bug: a proton is said to have begun in a plate, and to have come out of the vapor
**Input.** Lay the three plates level and apart, well clear of the lid, with no source in the box. Every two seconds, press Quiz me and answer all of the frame's questions, until a proton reads "Ends at" a plate that it came out of. Answer Proton.

**What it did.** The verdict says "It began in the lead." and then, on its next line, "It's the nucleus of a hydrogen atom, knocked out of the vapor by an unseen neutron." Another said the same of the aluminum.

**The right answer.** One account of where it came from. The Plate line and "It began in the lead." are right by README.md, so the verdict shouldn't also say that it came out of the vapor. The question and the score were right.

**How often.** Seldom: twice in 3,821 questions on the built page, over 17 minutes of the chamber's time. Unlike the muon's bug, it needs no plate at the lid.

### For the owner to decide
Each of these was seen, and none is counted as a bug.
- **A plate gets the credit for a source that touches it.** With Sodium-22's middle 4 mm above the aluminum's, 35 of 191 verdicts on positrons said "It began in the aluminum." They do start there, at the source's rim, but she may conclude that aluminum gives off positrons.
- **After the line about the experiments, a question comes without its figures.** In a window of 1354 × 786, press that line and then Q. The panel stays scrolled, so the answers show, but Length, Radius, Turning and the three buttons are out of sight above them.
- **A second finger wipes a trace.** Touch an empty part of the picture while tracing, and the ink and figures go. The first finger then traces nothing until it's lifted.
- **On a phone, Quiz me's notice covers the trails that it tells her to trace.** At 390 × 800, with no question left, three presses stack three copies over nearly all of the box, for about five seconds.
- **Without WebGPU, Quiz me still asks,** about trails that aren't drawn. The page does say that it needs WebGPU.
- **A short hook can be called straight in a weak field.** Of 1,419 slow electrons that showed a bend, 27 "looked straight" with the magnet at 20%, 8 at 30%, 1 at 40% and none from 60%. None of their lines wound through half a circle, so README.md allows it.

### What was tried
- **The quiz on the built page, judged by its printed words alone:** 4,220 questions at seven settings of the magnet, with plates. Each time just one listed answer fit the printed guide, and it was the right one.
- **Input in Chromium:** a quiz by keyboard alone, Caps Lock, a held Enter, keys on the slider, and the slider after a reload and Back. Also tracing by touch, a canceled touch, turning the phone during a stroke, losing the GPU with a question open, and windows from 1 × 1 to 9000 × 500. Drawing was skipped between pictures, for speed.
- **Tracing and the ruler, by tests that aren't committed:** strokes along 4,652 fresh trails, of which all but one read as Quiz me would. That one took another muon of the same length. Also radii against the particles' real bends, with showers and a chilled patch, and 202,384 parts of trails, of which two "looked straight" though they strayed over 8 mm from their chord.
- **Plates that overlap, touch sources, or poke through a wall or the floor:** 72,824 trails in 1,200 set-ups. No stop was false, nothing went through a plate that always stops it, and all 5,095 fresh crossings that could be seen away from a plate's ends read "Through".
- **An hour's running,** with three sources, and ten minutes of chilling and showers in it. Nothing panicked, the vapor came back, and about nine in ten fresh trails made a question at the end, as at the start.
- **Not tried:** a real GPU, a real phone, a screen reader, or another browser. Keeping progress was left to the review below.

## 2027-01-08, at 5b535e8
One bug, in what's said about a plate at the lid. None was found in keeping progress.

### Bug: a muon from the sky is said to have begun in a plate that reaches the lid
**Input.** Drag the lead to the top of the box, level, with its middle 2 mm under the lid. Press Shower, wait a second, and press Quiz me, answering each question, until it traces a muon that comes down from the lead. Answer Muon.

**What it did.** The Plate line reads "Ends at lead". The verdict says "It began in the lead." and then, on its next line, "A cosmic ray made it high in the air, and it came straight through the roof."

**The right answer.** No "Ends at lead", and nothing about beginning there. README.md keeps that line for a particle that "stopped in the plate or began there", and this muon came from outside and went on past the lead. The ticket that added the line (dd3f016) says that the notebook must never say that a trail ends at a plate "unless its particle really did". No point shows above the lead, so it isn't "Through" either, and there should be no Plate line.

**How often.** The plate needn't lie along the lid. It's enough that one end pokes through, and the hint for Anderson's photograph sends her "near the lid". These are showers, out of 100 for each row, in which some muon made a question and had this line. The first and third rows were also seen on the built page.

| The lead's middle, under the lid | Tilt | Showers |
|-|-|-|
| 1 mm, or 2.5 mm | level | 99, 97 |
| 4 mm, clear of the lid | level | 0 |
| 10 mm | 17° | 50 |
| 30 mm | 46° | 21 |
| 40 mm | upright | 18 |

### For the owner to decide
Each of these was seen, and none is counted as a bug.
- **A phone never shows what a source gives off.** In a window 640 pixels wide or less, the bench's notes are hidden, so "gives off positrons" is kept but can't be read. Nor can "stops alphas". README.md doesn't say so.
- **Reloading gives free points.** The opening's trails come back in the same places, unanswered. Naming the same muon after each of four loads gave "4 of 4 right". README.md allows it.
- **Duplicate Tab and Reopen Closed Tab start with her progress,** as README.md says. So the next person doesn't start from nothing if they reopen the last one's tab. The copies then stay apart.
- **If storage fills part way, a reload goes back to an older score.** "2 of 4 right" became "1 of 1 right". The one warning came at the first answer that wasn't saved.

### What was tried
- **The built page in Chromium, with its real storage:** a reload straight after an answer, two tabs, a tab that the browser discarded, Back and Forward across two copies of the page, and Back with no cache. Also storage that was full, blocked, cleared or holding 3 MB of nonsense, and a reload with everything done.
- **Layout and input:** the line about the experiments in nine windows from 320 × 568 to 1920 × 1080, keys after a click on Shower, and a plate let go outside the picture.
- **The rules, by tests that aren't committed:** 150 random visits of 150 steps, with 22,303 answers and 334 restarts from saved progress. Nothing panicked, the alcohol added up, each question had one answer that fit, no progress was lost, and nothing went through a plate that always stops it. All five opening trails made a question for each of 1,000 seeds.
- **Not tried:** a real GPU, a real phone, or another browser.
