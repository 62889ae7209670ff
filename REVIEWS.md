# Reviews

## 2027-01-09, of 3d37948

**Tried,** in Chromium: editing an answer and editing it back; edits around lapsed answers; deleting, editing and moving the story's scenes under a finished what-if; two tabs; full storage; Ctrl+Z and Escape inside forms; odd names, titles and chapters; and files mended by hand. Some 1,100 random answers, edits and revisions on the built page were compared with a separate check. No surviving scene lacked a secret or an object, no revision left an answer that relied on it, and no corrected note changed a mark or cost an answer. With 600 scenes and 100 people, no action took over 1.5 seconds.

Unless it says otherwise, each case is in "What if Orrin had survived chapter 3?". **The six answers** are those that TICKET.md's cases start from.

### Bugs, worst first

**1. Editing an answer erases other answers that the form never names.**

- *Input.* Give the six answers. Edit the answer about "Nessa swears revenge", pick "Orrin dies after all", and save. Edit it again, go back to "A new scene gives it another reason", and save.
- *Right answer.* README.md says "The form names the answers that would go before she saves". So each answer is either named by one of the two forms, or is still there at the end.
- *What it did.* The first form says that it takes back two answers, the ringing's and "A light for Orrin". It also puts the marsh road and "A voice in the flame" in doubt, but their answers are still saved. The second form says only "Raises no new questions.", and saving erases those two as well. Four answers are gone, and two were named.
- *It also takes answers that have nothing to do with the edit.* Drop the burial, give the oath a new reason, and supply the marsh road with "Orrin gives the Tide Lantern to Nessa". After the burial, add "The handover", which needs Orrin to have the Lantern, and in which Nessa gets it. Edit the oath's answer to the earlier scene "The stand on the causeway". The form names no answer. Delete the handover: the marsh road is in doubt, and its answer is gone. Without the edit to the oath, it has its new scene again.

**2. Deleting a scene that an answer gives as its reason costs that answer, and asks nothing.**

- *Input.* Give the burial a new reason. For the oath, pick the earlier scene "A bell under the water" as reason enough. Drop "A voice in the flame", supply the ringing with the first suggestion, and drop "A light for Orrin". No scene is in doubt. Under **The story**, delete "A bell under the water", and reload.
- *Right answer.* The page asks first, naming the what-if and how many answers it would lose. README.md says "No edit to the story discards an answer that the writer wasn't asked about", and that deleting a scene asks about the answers that relied on it. The oath's answer is nothing but that scene.
- *What it did.* It deleted the scene with no question or message. The oath is in doubt and five scenes are at risk. The oath's answer is still in the stored text, but can never apply again, and its card doesn't say that there was one. Answering the oath again erases the answers about the ringing and "A light for Orrin" too.

**3. Renaming or recasting someone changes words that have an apostrophe after or before their name.**

- *Input.* Rename Pike to Don. Set the summary of "A crown of salt" to `“Don't drop it,” says Don. Don’t tell O'Don.` Rename Don back to Pike.
- *Right answer.* `“Don't drop it,” says Pike. Don’t tell O'Don.` README.md says that a name is changed "only where it's a whole word".
- *What it did.* It saved `“Pike't drop it,” says Pike. Pike’t tell O'Pike.` over the circle's summary, with no warning. Recasting Don's part as Ysolde gives `“Ysolde't drop it,”` in the same way.

### For the owner to decide

Each was seen, and each is a gap that a claim or README.md leaves open.

- **Should a lapsed answer go without a word?** Settling or revising any scene erases all of the what-if's lapsed answers, as the edit in bug 1 does. The claims require that, so that none comes back unasked. Yet a story edit asks before it discards the very same answers, and no screen shows that they're there.
- **Should a story edit ask before it makes answers lapse?** Give the six answers, and add "“Nessa swears revenge” has happened" to the needs of "Pike names a price". Nothing is asked, and four of the six stop applying. The next answer erases them.
- **Is a misspelt field damage?** In a saved copy with the six answers, change `"answers"` to `"answer"`. The file opens with no warning, and with no answers. The browser's own copy loses its answers in the same way. README.md invites mending by hand, and says that a file is refused "if any of it is damaged".
- **Should recasting spare everyone whom the story lists?** Add the person "Pike Senior", and mention him in the summary of "A crown of salt". Giving Pike's part to Ysolde makes him "Ysolde Senior". README.md admits this, and renaming does spare listed names.
- **Should the edit form follow another tab's rename?** Open the marsh road's answer and correct its note, while another tab renames Orrin. The form says "Saving replaces those changes", but both causes still name Orrin and are refused. She has to cancel, and type the note again.

## 2027-01-09, a second review, of 68fec3a

The code is as it was for the review above, so its bugs still stand, and aren't repeated.

**Tried,** on the built page in Chromium, where that review didn't look: the words of the advice and the outline; people who return from the dead; changes made under a half-filled form; the forms for names in two tabs; dragging scenes; double clicks; coming back to a tab by Back; blocked storage; odd chapters and addresses; and files that are cut short, doubled or in another encoding. In 150 random stories with 261 random answers, a separate check found no untouched scene that was asked about or moved, and no mistake in the loose ends about who lives, holds or knows what. A summary of 3,000 words slowed nothing, and the first screen took 2.5 seconds with 20 what-ifs of 600 scenes.

Unless it says otherwise, each case is in "What if Orrin had survived chapter 3?".

### Bugs, worst first

**1. The advice gives, as a scene's new cause, a title that the revised story doesn't have.**

- *Input.* Drop the burial, and give the oath a new reason. Recast the marsh road with "Orrin takes Nessa's part". For "A voice in the flame", supply another cause: pick the earlier scene "Orrin lights the marsh road" as reason enough, and keep the first suggestion for the Lantern. Drop "A light for Orrin", and download the outline.
- *Right answer.* "It now follows from “Orrin lights the marsh road” and a new scene." That's the scene that she picked, and what the rest of the outline calls it.
- *What it did.* The outline and the scene's card say "It now follows from “Nessa lights the marsh road” and a new scene." In her story Nessa does no such thing, and that title is nowhere else in the outline.

**2. Saving a name that another tab has renamed adds a second person or object.**

- *Input.* Open **The story** in two tabs. In the first, open "The Vault Key", and set who has it at the start to Bryn. In the second, rename it "the Iron Key". The first now says "Saving replaces those changes". Save it.
- *Right answer.* There's one key, which is the Vault Key and starts with Bryn. The warning says so, and so does README.md: "saving it then replaces those changes".
- *What it did.* The story has both "The Iron Key", which starts with Ysolde, and a new "The Vault Key", which starts with Bryn. Nothing says that one was added. Likewise, renaming Pike to Roach while another tab renames him Perch leaves Perch in all his scenes, and adds an eighth person, Roach.

**3. Adding a scene while she's answering changes the cause that she has picked.**

- *Input.* Drop the burial, supply the oath and the marsh road with the first suggestions, and drop "A voice in the flame". For the ringing, choose to supply another cause, pick "Nessa discovers the Bell's true name", and type the note "In a book." Before settling, use **Add a scene** to add "Pike overhears" after the change, in which Pike learns the Bell's true name. Then click **Settle this scene**.
- *Right answer.* The new scene is "Nessa discovers the Bell's true name", since that's what she picked, and it still works.
- *What it did.* The highlight moved to "Pike tells Nessa the Bell's true name", with no message. That was saved, and the advice tells her to write it, with the note "In a book."

**4. The advice says that someone is never seen again, though her scene brings him back.**

- *Input.* In "What if Tobit had survived chapter 6?", drop each scene in doubt. After "A light for Orrin", add "Orrin walks out of the sea", with the outcome "Orrin returns".
- *Right answer.* No loose end says that Orrin is missing, since he returns in the last scene of the story.
- *What it did.* The same card says "It has to show this: Orrin returns. It goes in chapter 9", and "Orrin lives, but isn't seen after chapter 3. Readers will wonder why." She can't mend that by putting him in the scene's cast, which is refused because he's dead.

### For the owner to decide

Each was seen.

- **Should a return need a death?** Add a last scene to the story, "Tobit rises from the grave", with only the outcome "Tobit returns". In "What if Tobit had survived chapter 6?", it's never asked about, stays in the outline as written, and raises no loose end. A death needs someone alive without the circle saying so, but a return doesn't need them dead.
- **Should deleting the scene that a what-if alters say that the what-if ends?** Add a scene of her own, give no answers, and delete "The stand on the causeway". Nothing is asked, and the what-if has no timeline or outline any more, short of Undo. With six answers, the question says only that it "would lose 6 answers".
- **Should recasting find a name such as "the Doctor" at the start of a sentence?** Rename Nessa "the Doctor", and retitle the marsh road "The Doctor lights the marsh road". With Orrin in her part, the summary changes and the title doesn't. README.md admits this, by "spelled as listed".
- **Should unsaved words be dropped without a question?** A note that's typed but not settled is gone once she follows the card's own "Because of" link and comes back. The browser's Back does the same to a half-written scene of hers. And typing "Pike is killed" under "What comes of it", which matches nothing, and pressing Enter saves her scene with no outcome.
- **Should the outline escape Markdown?** The titles `M*A*S*H` and `Who <redacted> was?`, and a line of `---` in her summary, go into it as they are, where they mean emphasis, a tag and a heading.
- **Is typing a first note too slow in a long story?** With 600 scenes, a note of 60 characters took 8 to 11 seconds to go in. With 200 it took 1.3. In **Edit this answer** it took under half a second at both sizes.
