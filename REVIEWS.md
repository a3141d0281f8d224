# Reviews

## 2027-01-08, at a9a8fcc

Two bugs, both in where a caption is broken. I found none in the times, the words or the saving.

Unless a case says otherwise, it uses the default options and this print, and its one caption runs `00:00:01,000 --> 00:00:09,000`:

    {"title": "T", "caption_fps": 24, "projection_fps": 24, "reels": [{"frames": 2400}]}

### What I tried
All of it was on the built command.
- 2,000 random films against an exact model that I wrote from NOTES.md, with eight rates, damaged reels, `--gap`, `--hold` and `--lead`. It took the breaks as given. Every time, word and kind of report line agreed.
- 600 films against the old writer, with times around frames' edges and reel changes, and 120 captions with odd Unicode. The only difference is question 5 below.
- Captions that resemble times or codes, and files that are empty, cut short, doubled or in another encoding. Odd JSON, and the limits of the rates and the options.
- Links, pipes, its own output as input, folders that exist, a full standard output, and four runs into one folder at once.
- Size: 119,000 captions on one reel took 7 s. 1,000 reels, 2,000 splices and a caption of 90,000 words each took under a second.
- Breaks in English, French, Urdu, Armenian and Amharic.

### Bugs
NOTES.md says that breaks go by preference after a sentence, and SPEC.md asks for sensible ones. Neither bug gets a report line.

**1. A French sentence that ends with a space and `»` isn't taken as a sentence.**

    « Je ne reviendrai jamais ici. » Puis il est parti avec son frère vers le village sans nous dire au revoir.

- Right: the first cue is `« Je ne reviendrai jamais ici. »`, and the second starts at `Puis`. The program does just that if the spaces inside the quotes are no-break ones, or are left out. French is commonly typed with plain spaces there.
- It wrote the cues below, which strand the next sentence's first word. With reels of 88 and 2400 frames, `Puis` is left on the first reel, and the rest of its sentence is on the second.

      CUE 000024 000091 « Je ne reviendrai jamais ici. » Puis*7B
      CUE 000092 000215 il est parti avec son frère vers|le village sans nous dire au revoir.*04

**2. The full stops of Armenian (`։`, U+0589), Amharic (`።`, U+1362) and Urdu (`۔`, U+06D4) don't end a sentence.**

    Ես երեկ նրան տեսա շուկայում։ Դրանից հետո նա եղբոր հետ գնաց գյուղ և այլևս չվերադարձավ տուն։

    ትናንት ገበያ ውስጥ አይቼው ነበር። ከዚያ በኋላ ከወንድሙ ጋር ወደ መንደሩ ሄደ እና እንደገና ወደ ቤት አልተመለሰም እኛም እስካሁን እየጠበቅነው ነው።

    میں نے اسے کل بازار میں دیکھا تھا۔ اس کے بعد وہ اپنے بھائی کے ساتھ گاؤں چلا گیا اور پھر واپس نہیں آیا۔

- Right: each of these captions is two sentences, and becomes a cue for each. The program does just that if the full stops are replaced by `.`, and nothing limits the translations' language.
- It split each one inside its second sentence: 2 words into it in Armenian, 3 in Amharic and 8 in Urdu. The Armenian gave:

      CUE 000024 000110 Ես երեկ նրան տեսա շուկայում։ Դրանից հետո*BE
      CUE 000111 000215 նա եղբոր հետ գնաց գյուղ|և այլևս չվերադարձավ տուն։*7C

### For the owner to decide
These follow README.md and NOTES.md, or could fairly be wanted, but might hurt a user.
1. **A gap can be missing from a cue of full length, with no warning.** This is the open question in NOTES.md. Take `Wait` from 1,000 to 1,042 ms and another caption from 1,042 ms, with `--gap 2 --lead 24`. `Wait` gets frames 5 to 24, and the next cue starts on 25. The report says only that it was lengthened, though there's room to show it two frames earlier. With `--gap 24`, any cue that starts a second or less before the next gets a short gap.
2. **A captions file that's cut off in the last reel isn't noticed,** if that reel has a cue. Cut inside `Do not open the door.`, it gave a last cue of `Do not`, an empty report and exit code 0.
3. **A short caption that goes whole to one reel can be seconds late, with no report line of its own.** With reels of 120 and 2400 frames, `Run!` is shown only on the second, four seconds of film after it starts.
4. **A missing blank line goes unnoticed if the times below it have no hours.** The lines `Hi`, `2`, `00:05,000 --> 00:07,000` and `There` became one cue, with the number and the times as its words, and no report line.
5. **A caption on the film's last frame can be dropped from a complete print.** `End`, from 1:39,965 to 1:40,010, is reported missing, since it runs past the last reel and keeps less than a frame. The old writer showed it on frame 2399.
6. **`I.` is always taken for an initial.** `You want to go home and so do I. But the boats will not leave until the storm has passed over the island.` is split after `until`. With `we.` it's split between the sentences.
7. **Marks for right-to-left text are printed as `�`** in the report on standard output. The saved report and the cue files have them intact.

## 2027-01-08, at 32fed2a

Four more bugs, all in where words go at a break or a reel change. The code is the same as at the review above, so its findings still stand. The print, the options and the caption's times are also as there, unless a case says otherwise. "Two reels" means reels of 120 and 2400 frames, and `<200F>` stands for the character U+200F.

### What I tried
All of it was on the built command, and where the review above didn't look.
- The splits, which its model took as given: 400 random films of 25 captions, at four widths. Every speaker started a line, the translator's lines were kept where they fit, and each part had 20 frames wherever a search found such a split. The report's `too brief` and `too large` lines matched a model's, to the letter and in order.
- Marks that stand alone between spaces, abbreviations, songs, padding lines, decomposed accents, and very short captions at a reel change.
- Mistyped codes, odd blank lines, and repeated or null JSON keys.
- 90 runs interrupted by a signal: the folder was whole or absent each time. 56 more were killed while saving, and run again with another print. Nothing of the first print was left.
- Odd paths and forms of options, a link to the command, an empty or hostile Python environment, and closed standard streams.
- 5,000 split captions with 10,000 splices and lengthening took under a second.

### Bugs
SPEC.md asks for sensible breaks. Only bug 4 gets a report line.

**1. A dash that ends a line, after a space, is never broken after.** That's a usual way to write speech that's cut off. `--` does the same as `–`.

    I was only trying to tell you about –
    Nobody asked you what you were trying to do that night.

- Right: a cue for each line, since NOTES.md prefers a break after a clause or one of the translator's lines. The program does just that with `about–`, or with no dash.
- It put the start of the reply with the speech that it interrupts:

      CUE 000024 000127 I was only trying to tell you about –|Nobody asked*90
      CUE 000128 000215 you what you were trying to do that night.*FD

- With two reels, and the lines `Wait, I only wanted to –` and `Nobody asked you anything.`, the dash leaves its sentence, and has a line to itself on the next reel. With `to–`, each reel gets its own line.

      CUE 000024 000119 Wait, I only wanted to*40
      CUE 000000 000095 –|Nobody asked you anything.*BC

**2. A mark that can't be seen hides a speaker or a sentence's end, if a space sets it apart.**

    <200F> - Did you hear that noise out there in the yard?
    <200F> - No, it was only the wind.

- Right: the second speaker starts a line. NOTES.md says that each does, and that such marks don't hide punctuation. The program does just that if there's no space after the marks.
- It put both speakers on one line. It does the same with Hebrew words, and when the second line is indented by a no-break space and a space.

      CUE 000024 000215 <200F> - Did you hear that noise out there|in the yard? <200F> - No, it was only the wind.*CB

- Likewise, take the lines `I saw him at the market yesterday. <200F>` and `Then he left for the village with his brother and never came back.` The first cue should be the first line, as it is without the space before the mark. It was `I saw him at the market yesterday. <200F>|Then`. U+202C does the same.

**3. A song's closing `♪` is moved to the next cue, if the line ends a sentence.**

    ♪ Where have all the boats gone tonight? ♪
    ♪ They have sailed away over the cold grey sea. ♪

- Right: the first cue is the whole first line, which fits. The program does just that without the `?`, or without the space after it.
- It wrote the cues below. With two reels, `♪ Where are the boats? ♪` and `♪ Gone over the sea. ♪` gave the second reel `♪|♪ Gone over the sea. ♪`.

      CUE 000024 000108 ♪ Where have all the boats gone tonight?*A8
      CUE 000109 000215 ♪ ♪ They have sailed away|over the cold grey sea. ♪*D9

- An opening `...` is stranded the other way. The lines `He said he was leaving us for good.` and `... and then he just walked out of the door with his old brown suitcase.` gave a first cue of `He said he was leaving us for good.|...`. With `...and`, the dots start the second cue, as they should.

**4. A caption of one narrow character goes to the later reel, however little of its time is there.** Take two reels, and `♪` at `00:00:01,000 --> 00:00:05,050`. That's 96 frames on the first reel, and 1 on the second. `?`, `…` and `Я` do the same.

- Right: it's on the first reel, for frames 24 to 119, since NOTES.md shares words in proportion to the time on each side. The program does just that with `♪♪` or `No`.
- It showed it for one frame, four seconds late, and reported it as too brief: reel 2 has `CUE 000000 000000 ♪*A2`. With `--hold 24` it's still on reel 2, and the report no longer calls it too brief. Question 3 above differs, since that caption has as much time on each side.

### For the owner to decide
These follow README.md and NOTES.md, or could fairly be wanted, but might hurt a user. The numbers go on from the review above.

8. **A mistyped code can take words with it, or a whole caption, with no report line.** `<font color="red"Do not open the door.</font>` lacks one `>`, so it's all dropped. With another caption on the reel, the report is empty and the exit code is 0. `{\an8)Do not open {\i1}that{\i0} door.` is shown as `that door.` NOTES.md's rule for codes says to do this, but SPEC.md says that every word is kept. Should a code that has another's start inside it be text, or be refused?
9. **Most abbreviations are taken for a sentence's end,** and so are preferred as breaks. `We should have gone to ask old Capt. Aalto about the tides before the radio went silent that night.` is split after `Capt.`, and after `MR.` in its place, though not after `Mr.` I saw the same with `U.S. Navy` and the German `am 3. Mai`.
10. **A full-width space (U+3000) isn't a place to break,** though Japanese subtitles use it between phrases. `嵐のあと誰も船を見ていない<3000>無線も一日中ずっと黙ったままだ` stays one line, and is reported as too large. With a plain space it's two lines that fit.
11. **A part of a split can have one word on its first line,** where the translator's line ended. The lines `Nobody has seen any of the boats since the storm. We` and `should have asked the old harbour master.` gave a second cue of `We|should have asked the old harbour master.`
12. **A line of only a no-break space counts as a line.** Put one above `- Did you hear that?` and `- Only the wind.`, and the two speakers become two cues, the first with a blank top line.
