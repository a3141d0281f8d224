# Reviews

## 2027-01-08, at a9a8fcc

Two bugs, both in where a caption is broken. I found none in the times, the words or the saving.

Unless a case says otherwise, it uses the default options and this print, and its one caption runs `00:00:01,000 --> 00:00:09,000`:

    {"title": "T", "caption_fps": 24, "projection_fps": 24, "reels": [{"frames": 2400}]}

### What I tried
All of it was on the built command.
- 2,000 random films against an exact model that I wrote from NOTES.md, with eight rates, damaged reels, `--gap`, `--hold` and `--lead`. It took the breaks as given. Every time, word and kind of report line agreed.
- 600 films against the old writer, with times around frames' edges and reel changes, and 120 captions with odd Unicode. The only difference is question 5 below.
- Captions that resemble times or codes, and files that are empty, cut short, doubled or in another encoding. Odd JSON, and the limits of the rates and the options.
- Links, pipes, its own output as input, folders that exist, a full standard output, and four runs into one folder at once.
- Size: 119,000 captions on one reel took 7 s. 1,000 reels, 2,000 splices and a caption of 90,000 words each took under a second.
- Breaks in English, French, Urdu, Armenian and Amharic.

### Bugs
NOTES.md says that breaks go by preference after a sentence, and SPEC.md asks for sensible ones. Neither bug gets a report line.

**1. A French sentence that ends with a space and `»` isn't taken as a sentence.**

    « Je ne reviendrai jamais ici. » Puis il est parti avec son frère vers le village sans nous dire au revoir.

- Right: the first cue is `« Je ne reviendrai jamais ici. »`, and the second starts at `Puis`. The program does just that if the spaces inside the quotes are no-break ones, or are left out. French is commonly typed with plain spaces there.
- It wrote the cues below, which strand the next sentence's first word. With reels of 88 and 2400 frames, `Puis` is left on the first reel, and the rest of its sentence is on the second.

      CUE 000024 000091 « Je ne reviendrai jamais ici. » Puis*7B
      CUE 000092 000215 il est parti avec son frère vers|le village sans nous dire au revoir.*04

**2. The full stops of Armenian (`։`, U+0589), Amharic (`።`, U+1362) and Urdu (`۔`, U+06D4) don't end a sentence.**

    Ես երեկ նրան տեսա շուկայում։ Դրանից հետո նա եղբոր հետ գնաց գյուղ և այլևս չվերադարձավ տուն։

    ትናንት ገበያ ውስጥ አይቼው ነበር። ከዚያ በኋላ ከወንድሙ ጋር ወደ መንደሩ ሄደ እና እንደገና ወደ ቤት አልተመለሰም እኛም እስካሁን እየጠበቅነው ነው።

    میں نے اسے کل بازار میں دیکھا تھا۔ اس کے بعد وہ اپنے بھائی کے ساتھ گاؤں چلا گیا اور پھر واپس نہیں آیا۔

- Right: each of these captions is two sentences, and becomes a cue for each. The program does just that if the full stops are replaced by `.`, and nothing limits the translations' language.
- It split each one inside its second sentence: 2 words into it in Armenian, 3 in Amharic and 8 in Urdu. The Armenian gave:

      CUE 000024 000110 Ես երեկ նրան տեսա շուկայում։ Դրանից հետո*BE
      CUE 000111 000215 նա եղբոր հետ գնաց գյուղ|և այլևս չվերադարձավ տուն։*7C

### For the owner to decide
These follow README.md and NOTES.md, or could fairly be wanted, but might hurt a user.
1. **A gap can be missing from a cue of full length, with no warning.** This is the open question in NOTES.md. Take `Wait` from 1,000 to 1,042 ms and another caption from 1,042 ms, with `--gap 2 --lead 24`. `Wait` gets frames 5 to 24, and the next cue starts on 25. The report says only that it was lengthened, though there's room to show it two frames earlier. With `--gap 24`, any cue that starts a second or less before the next gets a short gap.
2. **A captions file that's cut off in the last reel isn't noticed,** if that reel has a cue. Cut inside `Do not open the door.`, it gave a last cue of `Do not`, an empty report and exit code 0.
3. **A short caption that goes whole to one reel can be seconds late, with no report line of its own.** With reels of 120 and 2400 frames, `Run!` is shown only on the second, four seconds of film after it starts.
4. **A missing blank line goes unnoticed if the times below it have no hours.** The lines `Hi`, `2`, `00:05,000 --> 00:07,000` and `There` became one cue, with the number and the times as its words, and no report line.
5. **A caption on the film's last frame can be dropped from a complete print.** `End`, from 1:39,965 to 1:40,010, is reported missing, since it runs past the last reel and keeps less than a frame. The old writer showed it on frame 2399.
6. **`I.` is always taken for an initial.** `You want to go home and so do I. But the boats will not leave until the storm has passed over the island.` is split after `until`. With `we.` it's split between the sentences.
7. **Marks for right-to-left text are printed as `�`** in the report on standard output. The saved report and the cue files have them intact.
