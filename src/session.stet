// One sitting of the game: it takes a line, and returns the reply.
part session_rules, session_secrecy

import ./arrival { tell_arrival, tell_confession }
import ./cast { Cast }
import ./chart { tell_chart, tell_following, tell_losses }
import ./commands { Command, Question }
import ./deck { tell_haul, tide_report }
import ./ending { tell_ending }
import ./evidence { is_on_course, is_seen_with_an_end, look_alike }
import ./game { Game }
import ./help { tell_help, tell_slip }
import ./mate { advice, call_to_try, next_to_clear }
import ./night { Suspect, suspect_count }
import ./notebook { Reason, same_evidence_same_notebook }
import ./page { Page, listed }
import ./places { Place }
import ./puzzle { night_for }
import ./radio { ask_for_working, tell_clearing, tell_gap, tell_hasty_call, tell_working }
import ./workings { Working }

pub type Session {
  seed: Int,
  is_hard: Bool = false,
  cast: Cast,
  game: Game,
  hints: Size = 0,
  hints_about: [Size; suspect_count] = [0; suspect_count],  // counted only on hard
  question: Question? = none,
  pub readonly is_over: Bool = false,
}

// These three use no clock and no chance, so a seed and the lines typed decide all that's printed.
pub fn Session.new(seed: Int, is_hard: Bool = false) -> Session uses nothing {
  claim is_on_course(result.game.night, result.game.notebook.dragged)

  Session { seed, is_hard, cast: Cast.for_seed(seed), game: Game.new(night_for(seed)) }
}

pub fn Session.opening(self) -> Page uses nothing {
  var page = Page.new()
  tell_arrival(edit page, @cast, @game.notebook, @seed, @is_hard)
  tell_help(edit page, @is_hard)
  page
}

pub fn Session.reply(edit self, line: Str) -> Page uses nothing {
  claim if (old self).parse(line) fails _ { identical(self, old self) }
  claim if (old self).parse(line) returns command { is_fair_cost(command, old @game, @game) }
  claim if old @is_hard and (old self).parse(line) returns command {
    is_earned(command, old @question, old @game, @game)
  }

  claim if old @is_hard and (old self).parse(line) returns command {
    waits_at_no_cost(command, old self, self)
  }

  claim if (old self).parse(line) returns command and command is :chart | :follow(_) {
    is_only_a_look(old self, self)
  }

  var page = Page.new()
  command = @parse(line) catch slip {
    tell_slip(edit page, @cast, slip)
    return page
  }

  @carry_out(command)
}

fn Session.parse(self, line: Str) -> Command {
  if @is_hard {
    commands.parse_hard(line, @cast, @question, @game.cleared)
  } else {
    commands.parse(line, @cast)
  }
}

fn Session.carry_out(edit self, command: Command) -> Page {
  claim is_fair_cost(command, old @game, @game)
  claim if old @is_hard { is_earned(command, old @question, old @game, @game) }
  claim if old @is_hard { waits_at_no_cost(command, old self, self) }
  claim if command is :chart | :follow(_) { is_only_a_look(old self, self) }
  claim @is_hard == old @is_hard

  var page = Page.new()
  if command == :nothing { return page }
  question = @question
  if not leaves_waiting(command, question) { @question = none }
  match command {
    :drag(place) => @drag(edit page, place)
    :radio(suspect, reason) => @radio(edit page, suspect, reason)
    :reason(reason) => match question {
      :early_or_late(suspect) => @radio(edit page, suspect, reason)
      else => page.say("Who was? Type radio NAME {reason.name}.")
    }
    :working(working) => @show_working(edit page, working)
    :slip_in_working(suspect, timing, slip) => {
      tell_slip(edit page, @cast, slip)
      @question = :how_do_you_know(suspect, timing)
    }
    :unasked_working => page.say("Who was? Type radio NAME early or late first.")
    :name(suspect) => @name(edit page, suspect)
    :yes => match question {
      :name_anyway(suspect) => @finish(edit page, suspect)
      else => page.say("The mate admires your attitude, but doesn't know what it's about.")
    }
    :no => page.say("The mate nods, and waits.")
    :ask(suspect) => tell_confession(edit page, @cast, @game.notebook, suspect)
    :chart => {
      tell_chart(edit page, @cast, @game.notebook, @game.cleared)
      page.say(tide_report(@game.hauls_left()))
    }
    :follow(thing) => tell_following(edit page, @cast, @game.notebook, @game.cleared, thing)
    :hint => page.say("The mate leans on the rail. \"{@next_hint()}\"")
    :help => tell_help(edit page, @is_hard)
    :quit => @leave(edit page)
    :nothing => {}
  }

  page
}

// The player may look things up before giving a working. Otherwise a command drops the question.
fn leaves_waiting(command: Command, question: Question?) -> Bool {
  question is :how_do_you_know(_, _) and command is :chart | :follow(_) | :ask(_) | :hint | :help
}

fn Session.drag(edit self, edit page: Page, place: Place) {
  match @game.drag(place) {
    :hauled => {
      tell_haul(edit page, @cast, @game.notebook, place)
      tell_losses(edit page, @cast, @game.notebook, @game.cleared)
    }
    :already_dragged => page.say("You've already had up all that there is at {place.title}.")
    :tide_has_turned => page.say("The mate shakes her head.")
  }

  page.say(tide_report(@game.hauls_left()))
}

fn Session.radio(edit self, edit page: Page, suspect: Suspect, given: Reason?) {
  name = @cast.name(suspect)
  if @is_hard and not @game.cleared.has(suspect) and given?.timing() is some(timing) {
    ask_for_working(edit page, @cast, suspect, timing)
    @question = :how_do_you_know(suspect, timing)
  } else if given is some(reason) {
    match @game.radio(suspect, reason) {
      :cleared => tell_clearing(edit page, @cast, @game.notebook, @game.awake(), suspect, reason)
      :unproved => tell_hasty_call(edit page, @cast, suspect, reason)
      :already_cleared => tell_asleep(edit page, @cast, suspect)
    }
  } else if @game.cleared.has(suspect) {
    tell_asleep(edit page, @cast, suspect)
  } else {
    page.say("The mate holds on to the handset. \"Was {name} too early, or too late?\"")
    @question = :early_or_late(suspect)
  }
}

fn Session.show_working(edit self, edit page: Page, working: Working) {
  match @game.show_working(working) {
    :cleared(steps) => tell_working(edit page, @cast, @game.awake(), working, steps)
    :unproved(gap) => tell_gap(edit page, @cast, working, gap)
    :already_cleared => tell_asleep(edit page, @cast, working.suspect)
  }
}

fn Session.next_hint(edit self) -> Text {
  @hints += 1
  if @is_hard and next_to_clear(@game.notebook, @game.awake()) is some(suspect) {
    earlier = @hints_about[suspect]
    @hints_about[suspect] += 1
    if earlier > 0 {
      return call_to_try(@cast, @game.notebook, suspect, step_count: earlier)
    }
  }

  advice(@cast, @game.notebook, @game.awake(), @game.hauls_left())
}

fn Session.name(edit self, edit page: Page, suspect: Suspect) {
  others = @game.awake().filter(other => other != suspect)
  if @game.cleared.has(suspect) {
    tell_asleep(edit page, @cast, suspect)
  } else if others.is_empty() {
    @finish(edit page, suspect)
  } else {
    page.say("""
      "You haven't cleared {listed(@cast.names(others))}," says the mate, "and once you name someone,
      that's the end of it. Name {@cast.name(suspect)} anyway?" (yes or no)
      """)
    @question = :name_anyway(suspect)
  }
}

fn Session.finish(edit self, edit page: Page, named: Suspect) {
  claim @is_over

  tell_ending(edit page, @cast, @game, named, @hints)
  page.say("That was {@options()}.")
  @is_over = true
}

fn tell_asleep(edit page: Page, cast: Cast, suspect: Suspect) {
  page.say("{cast.name(suspect)} is in the clear, and fast asleep.")
}

fn Session.leave(edit self, edit page: Page) {
  page.say("You cast off. The same night will be waiting at {@options()}.")
  @is_over = true
}

// What to type to play this game again.
fn Session.options(self) -> Text { "--seed {@seed}{if @is_hard { " --hard" } else { "" }}" }
