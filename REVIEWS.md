# Reviews

## 2027-01-09, of 3d37948

**Tried,** in Chromium: editing an answer and editing it back; edits around lapsed answers; deleting, editing and moving the story's scenes under a finished what-if; two tabs; full storage; Ctrl+Z and Escape inside forms; odd names, titles and chapters; and files mended by hand. Some 1,100 random answers, edits and revisions on the built page were compared with a separate check. No surviving scene lacked a secret or an object, no revision left an answer that relied on it, and no corrected note changed a mark or cost an answer. With 600 scenes and 100 people, no action took over 1.5 seconds.

Unless it says otherwise, each case is in "What if Orrin had survived chapter 3?". **The six answers** are those that TICKET.md's cases start from.

### Bugs, worst first

**1. Editing an answer erases other answers that the form never names.**

- *Input.* Give the six answers. Edit the answer about "Nessa swears revenge", pick "Orrin dies after all", and save. Edit it again, go back to "A new scene gives it another reason", and save.
- *Right answer.* README.md says "The form names the answers that would go before she saves". So each answer is either named by one of the two forms, or is still there at the end.
- *What it did.* The first form says that it takes back two answers, the ringing's and "A light for Orrin". It also puts the marsh road and "A voice in the flame" in doubt, but their answers are still saved. The second form says only "Raises no new questions.", and saving erases those two as well. Four answers are gone, and two were named.
- *It also takes answers that have nothing to do with the edit.* Drop the burial, give the oath a new reason, and supply the marsh road with "Orrin gives the Tide Lantern to Nessa". After the burial, add "The handover", which needs Orrin to have the Lantern, and in which Nessa gets it. Edit the oath's answer to the earlier scene "The stand on the causeway". The form names no answer. Delete the handover: the marsh road is in doubt, and its answer is gone. Without the edit to the oath, it has its new scene again.

**2. Deleting a scene that an answer gives as its reason costs that answer, and asks nothing.**

- *Input.* Give the burial a new reason. For the oath, pick the earlier scene "A bell under the water" as reason enough. Drop "A voice in the flame", supply the ringing with the first suggestion, and drop "A light for Orrin". No scene is in doubt. Under **The story**, delete "A bell under the water", and reload.
- *Right answer.* The page asks first, naming the what-if and how many answers it would lose. README.md says "No edit to the story discards an answer that the writer wasn't asked about", and that deleting a scene asks about the answers that relied on it. The oath's answer is nothing but that scene.
- *What it did.* It deleted the scene with no question or message. The oath is in doubt and five scenes are at risk. The oath's answer is still in the stored text, but can never apply again, and its card doesn't say that there was one. Answering the oath again erases the answers about the ringing and "A light for Orrin" too.

**3. Renaming or recasting someone changes words that have an apostrophe after or before their name.**

- *Input.* Rename Pike to Don. Set the summary of "A crown of salt" to `“Don't drop it,” says Don. Don’t tell O'Don.` Rename Don back to Pike.
- *Right answer.* `“Don't drop it,” says Pike. Don’t tell O'Don.` README.md says that a name is changed "only where it's a whole word".
- *What it did.* It saved `“Pike't drop it,” says Pike. Pike’t tell O'Pike.` over the circle's summary, with no warning. Recasting Don's part as Ysolde gives `“Ysolde't drop it,”` in the same way.

### For the owner to decide

Each was seen, and each is a gap that a claim or README.md leaves open.

- **Should a lapsed answer go without a word?** Settling or revising any scene erases all of the what-if's lapsed answers, as the edit in bug 1 does. The claims require that, so that none comes back unasked. Yet a story edit asks before it discards the very same answers, and no screen shows that they're there.
- **Should a story edit ask before it makes answers lapse?** Give the six answers, and add "“Nessa swears revenge” has happened" to the needs of "Pike names a price". Nothing is asked, and four of the six stop applying. The next answer erases them.
- **Is a misspelt field damage?** In a saved copy with the six answers, change `"answers"` to `"answer"`. The file opens with no warning, and with no answers. The browser's own copy loses its answers in the same way. README.md invites mending by hand, and says that a file is refused "if any of it is damaged".
- **Should recasting spare everyone whom the story lists?** Add the person "Pike Senior", and mention him in the summary of "A crown of salt". Giving Pike's part to Ysolde makes him "Ysolde Senior". README.md admits this, and renaming does spare listed names.
- **Should the edit form follow another tab's rename?** Open the marsh road's answer and correct its note, while another tab renames Orrin. The form says "Saving replaces those changes", but both causes still name Orrin and are refused. She has to cancel, and type the note again.
