import test_tabs { css }
import ../helpers {
  asked, copied_outline, give_as_reason, have_pike_rest_instead, kill_pike, marsh_road,
  open_what_if, quotations, save_the_mentor, settle, supply, visit_scene, voice, with_orrin_resting,
  write,
}
import ../rules/sessions { recast_notebook }
import ../rules/timeline { follow }

with test_tabs

test "a what-if ends with what to write, rework and cut, and an outline to take away" {
  set_time_limit(120s)
  tab = save_the_mentor()
  settle(tab, ["Drop it", "Drop it", "Recast it", "Drop it", "Drop it", "Drop it"])
  expect asked(tab) == "Nessa rings the Drowned Bell"
  tab.click("Supply another cause")
  tab.type(css(".cause:first-of-type input"), "On the ferry, at dawn.")
  tab.click("Settle this scene")
  settle(tab, ["Drop it"])

  expect asked(tab) == "You have 2 new scenes to write"
  expect tab.texts(css(".to-write button"))
    == ["Orrin gives the Tide Lantern to Nessa", "Orrin tells Nessa the Bell's true name"]
  deadline = "and before “Nessa rings the Drowned Bell” (chapter 8)."
  expect tab.texts(css(".to-write p")) == [
    "On the ferry, at dawn.",
    "It has to show this: Nessa gets the Tide Lantern. "
      + "Put it after “Orrin lights the marsh road” (chapter 5), {deadline}",
    "It has to show this: Nessa learns the Bell's true name. "
      + "Put it after “The stand on the causeway” (chapter 3), {deadline}",
  ]
  expect tab.texts(css(".to-rework p"))
    == ["Take out: Orrin dies.", "Orrin takes Nessa's part.", "It now follows from 2 new scenes."]
  expect tab.texts(css(".to-cut button")).size == 6
  expect tab.texts(css(".loose-ends li")) == [
    "Orrin lives, but isn't seen after chapter 8. Readers will wonder why.",
    "Calder lives, but isn't seen after chapter 3. Readers will wonder why.",
    "The Tide Lantern ends up with Nessa. In the original, nobody has it.",
    "Nessa ends up not knowing who the spy is.",
    "Nessa ends up not knowing the way through the marsh.",
    "Orrin ends up knowing the way through the marsh.",
  ]

  copied = copied_outline(tab)
  expect copied.contains("{deadline} On the ferry, at dawn.\n")
  expect copied.contains(
    "### Chapter 4\n\n- Tobit confides in Bryn\n\n"
      + "### Chapter 5\n\n- Pike names a price\n- Orrin lights the marsh road (recast)\n\n"
  )
}

test "the outline downloads as it's copied, and a what-if with no scene in doubt is ready" {
  set_time_limit(120s)
  tab = kill_pike()
  expect asked(tab) == "A crown of salt"
  settle(tab, ["Drop it"])
  expect tab.texts(css(".loose-ends li")) == ["Pike doesn't live to see the end."]
  tab.click("Download it")
  expect tab.downloads().map(file => file.name) == ["outline.md"]
  expect tab.downloads()[0].body == copied_outline(tab).bytes

  tab.click("What-ifs")
  expect tab.texts(css(".saved :is(a, small)"))
    == ["What if, in chapter 8, Pike had died?", "Ready to write"]
}

test "a new death isn't advised ahead of a scene that the person is in" {
  set_time_limit(120s)
  tab = save_the_mentor()
  settle(tab, ["Drop it", "Drop it", "Recast it", "Drop it", "Drop it", "Drop it"])
  settle(tab, ["Supply another cause"])
  tab.click("Supply another cause")
  settle(tab, ["Orrin dies after all"])

  // He can tell her the name as early as chapter 3, but he has a scene in chapter 5.
  expect tab.texts(css(".to-write p")).last()
    == "It has to show this: Orrin dies. Put it after “Orrin lights the marsh road” (chapter 5), "
      + "and before “A light for Orrin” (chapter 9). It also has to follow the new scenes "
      + "“Orrin gives the Tide Lantern to Nessa” and “Orrin tells Nessa the Bell's true name”."
}

test "a recast scene that's given as a reason has its new title" {
  set_time_limit(120s)
  recast_road = "Orrin lights the marsh road"
  tab = save_the_mentor()
  settle(tab, ["Drop it", supply, "Recast it"])
  give_as_reason(tab, recast_road)
  expect asked(tab) == "A light for Orrin"
  settle(tab, ["Drop it"])

  reason = "It now follows from “{recast_road}” and a new scene."
  expect tab.texts(css(".to-rework p")).last() == reason
  outline = copied_outline(tab)
  expect outline.contains("**{voice}.** {reason}") and not outline.contains(marsh_road)
  visit_scene(tab, voice)
  expect tab.is_visible(reason)
}

test "the advice, the outline and the cards quote only titles that the timeline has" (seed: u64) {
  set_time_limit(300s)
  book = recast_notebook(seed)
  tab = open_what_if(book)
  var texts = tab.texts(css("#desk")) + [copied_outline(tab)]
  for step in follow(book.saga, book.what_ifs[0]) {
    if step.fate is :as_written and step.relies_on.is_empty() { continue }
    visit_scene(tab, step.scene().title)
    texts.append(tab.texts(css("#desk")))
  }

  titles = tab.texts(css(".timeline .title"))
  expect texts.flat_map(text => quotations(text)).filter(it => not titles.has(it)) == []
}

test "so do a card's needs and the form for her own scene, when the recast scene is hers" {
  set_time_limit(180s)
  tab = with_orrin_resting()
  write(tab, "A dream", "Orrin rests", [], need: "“Orrin rests” has happened")
  tab.click("Save")
  have_pike_rest_instead(tab)

  visit_scene(tab, "A dream")
  expect tab.texts(css(".particulars dd"))[1] == "“Pike rests” has happened"
  tab.click("Edit this scene")
  expect tab.is_visible("Remove: “Pike rests” has happened")
}
