// An invented saga, to try the page on. Its summaries use names and no pronouns, so that they still
// read well when a scene is recast.
import ./saga { Saga }
import ./scenes { Scene }

const nessa = "Nessa"
const orrin = "Orrin"
const calder = "Calder"
const pike = "Pike"
const bryn = "Bryn"
const tobit = "Tobit"
const ysolde = "Ysolde"

const lantern = "the Tide Lantern"
const key = "the Vault Key"
const letter = "the Queen's Letter"
const clapper = "the Silver Clapper"

const heir = "who the lost heir is"
const spy = "who the spy is"
const true_name = "the Bell's true name"
const marsh = "the way through the marsh"

pub fn drowned_bell() -> Saga {
  Saga {
    title: "The Drowned Bell",
    people: [nessa, orrin, calder, pike, bryn, tobit, ysolde],
    objects: [lantern, key, letter, clapper],
    secrets: [heir, spy, true_name, marsh],
    opening: [
      :holds(orrin, lantern),
      :holds(ysolde, key),
      :knows(orrin, heir),
      :knows(orrin, true_name),
      :knows(pike, marsh),
    ],
    scenes: events,
  }
}

const events: List<Scene> = [
  Scene {
    id: 1,
    chapter: 1,
    title: "A bell under the water",
    summary: "Nessa, a ferry girl, hears the Drowned Bell toll beneath the harbor. Orrin, the "
      + "last bellwarden, knows what that means, and takes on an apprentice.",
    cast: [nessa, orrin],
    needs: [:knows(orrin, heir)],
  },
  Scene {
    id: 2,
    chapter: 1,
    title: "The letter in the binding",
    summary: "While mending a hymnal in the palace library, Tobit finds the dead queen's last "
      + "letter, and wishes it had stayed lost.",
    cast: [tobit],
    outcomes: [:holds(tobit, letter), :knows(tobit, heir)],
  },
  Scene {
    id: 3,
    chapter: 2,
    title: "Ysolde hires a spy",
    summary: "Ysolde has been regent for sixteen years, and means to go on. Calder has debts, "
      + "and an honest face.",
    cast: [ysolde, calder],
    outcomes: [:knows(ysolde, spy), :knows(calder, spy)],
  },
  Scene {
    id: 4,
    chapter: 2,
    title: "Calder joins the company",
    summary: "Calder arranges to be rescued from drowning. Nessa and Orrin are glad of "
      + "another pair of oars.",
    cast: [calder, nessa, orrin],
    needs: [:happened(3), :unaware(nessa, spy), :unaware(orrin, spy)],
  },
  Scene {
    id: 5,
    chapter: 2,
    title: "Bryn picks a pocket",
    summary: "Bryn, the palace's bored and only child, lifts a key from Ysolde at dinner, "
      + "just to see whether it can be done.",
    cast: [bryn, ysolde],
    needs: [:holds(ysolde, key)],
    outcomes: [:holds(bryn, key)],
  },
  Scene {
    id: 6,
    chapter: 3,
    title: "A signal from the tower",
    summary: "Orrin wakes in the night, and sees Calder flashing a mirror toward the city. "
      + "The riders are already on their way.",
    cast: [orrin, calder],
    needs: [:happened(4)],
    outcomes: [:knows(orrin, spy)],
  },
  Scene {
    id: 7,
    chapter: 3,
    title: "The stand on the causeway",
    summary: "Orrin raises the Lantern and holds back the sea until Nessa is across. There is "
      + "no time for a warning, or to follow.",
    cast: [orrin, nessa],
    needs: [:holds(orrin, lantern), :happened(6)],
    outcomes: [:dead(orrin)],
  },
  Scene {
    id: 8,
    chapter: 4,
    title: "A boat burial for Orrin",
    summary: "Before the boat is set alight, Nessa takes the Lantern from its bow. Calder "
      + "weeps convincingly.",
    cast: [nessa, calder],
    needs: [:dead(orrin), :holds(orrin, lantern)],
    outcomes: [:holds(nessa, lantern)],
  },
  Scene {
    id: 9,
    chapter: 4,
    title: "Nessa swears revenge",
    summary: "Someone told the riders where to look. Alone on the shingle, Nessa swears by "
      + "salt to find out who.",
    cast: [nessa],
    needs: [:dead(orrin)],
  },
  Scene {
    id: 10,
    chapter: 4,
    title: "Tobit confides in Bryn",
    summary: "Tobit hasn't slept for a month. Bryn reads the letter twice, and is no longer "
      + "bored.",
    cast: [tobit, bryn],
    needs: [:holds(tobit, letter), :knows(tobit, heir)],
    outcomes: [:knows(bryn, heir)],
  },
  Scene {
    id: 11,
    chapter: 5,
    title: "Pike names a price",
    summary: "Pike, who smuggles eels and worse, will guide Nessa to the city in return for a "
      + "pardon and a hat.",
    cast: [pike, nessa],
    needs: [:knows(pike, marsh)],
  },
  Scene {
    id: 12,
    chapter: 5,
    title: "Nessa lights the marsh road",
    summary: "Pike points the way, Nessa lifts the Lantern, and the water stands aside for a "
      + "mile.",
    cast: [nessa, pike],
    needs: [:holds(nessa, lantern), :knows(pike, marsh), :happened(11)],
    outcomes: [:knows(nessa, marsh)],
  },
  Scene {
    id: 13,
    chapter: 5,
    title: "A voice in the flame",
    summary: "The ghost of Orrin has strength for one word. Nessa had hoped for a traitor's "
      + "name, and gets the Bell's.",
    cast: [nessa],
    needs: [:dead(orrin), :knows(orrin, true_name), :holds(nessa, lantern)],
    outcomes: [:knows(nessa, true_name)],
  },
  Scene {
    id: 14,
    chapter: 6,
    title: "Bryn opens the vault",
    summary: "If there is an heir, the Bell will need its tongue. Tobit keeps watch, badly, "
      + "while Bryn steals it.",
    cast: [bryn, tobit],
    needs: [:holds(bryn, key), :knows(bryn, heir)],
    outcomes: [:holds(bryn, clapper)],
  },
  Scene {
    id: 15,
    chapter: 6,
    title: "Calder takes the night watch",
    summary: "Nessa hands over the Lantern and goes gratefully to sleep. By dawn, Calder and "
      + "the boat are gone.",
    cast: [calder, nessa],
    needs: [:holds(nessa, lantern), :unaware(nessa, spy), :happened(4)],
    outcomes: [:holds(calder, lantern), :knows(nessa, spy)],
  },
  Scene {
    id: 16,
    chapter: 6,
    title: "Ysolde questions Tobit",
    summary: "The vault is empty, and someone must answer for it. Tobit gives up the letter, "
      + "but never the thief.",
    cast: [ysolde, tobit],
    needs: [:holds(tobit, letter), :happened(14)],
    outcomes: [:holds(ysolde, letter), :knows(ysolde, heir), :dead(tobit)],
  },
  Scene {
    id: 17,
    chapter: 7,
    title: "Bryn changes sides",
    summary: "After what was done to Tobit, Bryn leaves the palace by the drains, finds "
      + "Nessa, and awkwardly kneels.",
    cast: [bryn, nessa],
    needs: [:dead(tobit), :holds(bryn, clapper), :knows(bryn, heir)],
    outcomes: [:holds(nessa, clapper), :knows(nessa, heir)],
  },
  Scene {
    id: 18,
    chapter: 7,
    title: "The duel at the weir",
    summary: "Calder is the better blade, but Nessa has an oath to keep, and knows which "
      + "stones are slippery.",
    cast: [nessa, calder],
    needs: [:happened(9), :knows(nessa, spy), :holds(calder, lantern)],
    outcomes: [:holds(nessa, lantern), :dead(calder)],
  },
  Scene {
    id: 19,
    chapter: 7,
    title: "Ysolde opens the sea gates",
    summary: "The heir is hiding somewhere in the low town. Ysolde decides to do without the "
      + "low town.",
    cast: [ysolde],
    needs: [:knows(ysolde, heir)],
  },
  Scene {
    id: 20,
    chapter: 8,
    title: "The eel fleet",
    summary: "Pike and Bryn take four thousand people out through the marsh, and forget to "
      + "charge them.",
    cast: [pike, bryn],
    needs: [:happened(19), :knows(pike, marsh)],
  },
  Scene {
    id: 21,
    chapter: 8,
    title: "Nessa rings the Drowned Bell",
    summary: "By the Lantern's light, Nessa walks the harbor floor, hangs the Clapper and "
      + "calls the Bell by name. The sea goes home.",
    cast: [nessa],
    needs: [
      :holds(nessa, lantern),
      :holds(nessa, clapper),
      :knows(nessa, true_name),
      :happened(19),
    ],
  },
  Scene {
    id: 22,
    chapter: 8,
    title: "Ysolde reads the letter aloud",
    summary: "The whole city heard the Bell. With Bryn watching, Ysolde goes out on the "
      + "balcony and tells the truth.",
    cast: [ysolde, bryn],
    needs: [:happened(21), :holds(ysolde, letter)],
  },
  Scene {
    id: 23,
    chapter: 9,
    title: "A crown of salt",
    summary: "Nessa is crowned on the ferry steps. Bryn carries the crown, and Pike wears a "
      + "new hat.",
    cast: [nessa, bryn, pike],
    needs: [:happened(22), :knows(nessa, heir)],
  },
  Scene {
    id: 24,
    chapter: 9,
    title: "A light for Orrin",
    summary: "At low tide Nessa walks out along the causeway, and leaves the Lantern burning "
      + "there.",
    cast: [nessa],
    needs: [:dead(orrin), :holds(nessa, lantern)],
    outcomes: [:unclaimed(lantern)],
  },
]
