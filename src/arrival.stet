// The opening scene, and the five confessions.
import ./cast { Cast }
import ./night { Suspect, all_suspects }
import ./notebook { Notebook }
import ./page { Page }

pub fn tell_arrival(edit page: Page, cast: Cast, notebook: Notebook, seed: Int, is_hard: Bool) {
  page.say("EVERYONE BROKE THE CABLE (seed {seed}{if is_hard { ", hard" } else { "" }})")
  page.say("""
    Dawn, and the fog is lifting. Some time last night an anchor snapped the island's only internet
    cable. Your repair ship has barely tied up when five people who haven't slept come along the
    quay, and each asks for a word in private.
    """)
  for suspect in all_suspects { tell_confession(edit page, cast, notebook, suspect) }

  page.say("""
    They go home to sit by their radios. The mate watches them go. "Only one anchor did it," she
    says. "When it parted, both ends whipped off across the sound and landed on whatever was there
    already. So what's under an end fell before the cut, and what's on top fell after. Show that an
    anchor went down too early or too late, and that's one who can sleep."
    """)
  page.say("""
    She taps the meter. "One end's at {notebook.whereabouts_of(:cable).place.title}. After that, follow the
    ropes, for a long thing lies in two places and fell in both at once. And mind the order that
    they lost things in. We've time for five hauls before the tide turns."
    """)
}

pub fn tell_confession(edit page: Page, cast: Cast, notebook: Notebook, suspect: Suspect) {
  islander = cast.member(suspect)
  page.say("{islander.name.upper_ascii()}, the {islander.trade}, {islander.manner}.")
  page.item("  ", "\"{islander.errand}")
  for index, thing in notebook.account(suspect) {
    :gear(_, gear) = thing else panic("an account has only its teller's gear")
    opening = ["First", "Later", "Last"][index]
    page.item(
      "  - ",
      "{opening}, at {notebook.whereabouts_of(thing).place.title}, I {islander.belonging(gear).loss}.",
    )
  }

  page.item("  ", "{islander.dread}\"")
}
