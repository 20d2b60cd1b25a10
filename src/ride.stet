// The state of a ride, and what each typed line does to it.
import random { Rng }
import ./commands { Command }
import ./correction
import ./form
import ./guess
import ./memory { Lesson, Memory }
import ./operator
import ./page
import ./poem { Flaw, Line, Poem, SixWords, Use }
import ./replies

part ride/progress

pub type Ride {
  pub readonly so_far: Poem,
  taught: Memory,
  turns: Size = 0,  // How many lines the writer has added, counting those that were taken back.
  rng: Rng,
  pub readonly is_over: Bool = false,
}
  // The operator answers at once, so the writer is never asked for one of his lines.
  claim @so_far.lines.size == form.line_count or form.author(@so_far.lines.size) is :writer
  // He has only been taught senses that their words can take.
  claim knows_senses(@so_far.words, @taught)

pub fn Ride.new(take words: SixWords, take rng: Rng) -> Ride {
  Ride { so_far: Poem(words), taught: Memory(), rng }
}

// Takes any typed line but /save, and returns the reply.
pub fn Ride.hear(edit self, text: Str) -> Text {
  proved require commands.parse(text) is not :save(_)
  spec before = old @so_far
  spec at = before.lines.size
  claim @so_far.words == before.words

  // A line that fits goes in as it was typed, with an answer unless it's the last.
  claim if is_next_line(before, text) {
    @so_far.lines.size == min(at + 2, form.line_count)
      and @so_far.lines[..at] == before.lines
      and @so_far.lines[at].text == text
  }

  // Its senses are guessed with the writer's corrections in mind.
  claim if is_next_line(before, text) { is_guessed(before, old @taught, @so_far.lines[at]) }

  // It gets a later turn than any line before it, whatever has been taken back.
  claim if is_next_line(before, text) {
    @turns == old @turns + 1 and @so_far.lines[at].turn == @turns
  } else {
    @turns == old @turns
  }

  // His answer says senses that were neglected, as the poem stands after any corrections.
  claim if is_next_line(before, text) and at + 1 < form.line_count {
    operator.is_answer(before.words, @so_far.lines[..at + 1], @so_far.lines[at + 1])
  }

  // /undo takes back one turn.
  claim if text.lower_ascii() == "/undo" {
    @so_far.lines == before.lines[..if at == form.line_count { at - 1 } else { max(at - 2, 0) }]
  }

  // /meant changes the one guess that it names.
  spec request = meant_request(text)
  claim if request is some(words)
      and correction.understand(before, words) returns :change(spot, meaning) {
    @so_far.is_correction_of(before, spot.at, spot.position, meaning)
  }

  // He learns from each correction, and nothing else changes what he has learned.
  claim if request is some(words)
      and correction.understand(before, words) returns :change(spot, meaning) {
    line = before.lines[spot.at]
    seat = line.uses[spot.position].seat
    @taught.has_learned(old @taught, Lesson { turn: line.turn, text: line.text, seat, meaning })
  } else {
    @taught == old @taught
  }

  // /again changes the one line that it names. If it's refused, it changes nothing at all.
  claim if again_request(text) is some(number) {
    if commands.which_line(number, at) is :his(sent_back) {
      operator.is_second_try(before, @so_far, sent_back)
    } else {
      identical(self, old self)
    }
  }

  // Anything else leaves the poem as it was, including a line or a /meant that's refused.
  claim @so_far == before
    or is_next_line(before, text)
    or text.lower_ascii() == "/undo"
    or again_request(text) is not none
    or (request is some(words) and correction.understand(before, words) returns :change(_, _))

  // Only /quit ends the ride, or Enter once the poem is finished.
  claim @is_over
    == (old @is_over
      or text.lower_ascii() == "/quit"
      or (text.is_empty() and at == form.line_count))

  match commands.parse(text) {
    :blank => if @so_far.is_finished() { @get_off() } else { replies.take_your_time }
    :words => @trade_lines(text)
    :command(command) => @obey(command)
    :save(_) => panic("/save goes to the keeper")
  }
}

// Adds the writer's line if it fits, and then his answer.
fn Ride.trade_lines(edit self, text: Str) -> Text {
  if @so_far.is_finished() { return replies.poem_is_full }
  if poem.misfit(@so_far.words, @so_far.lines.size, text) is some(reason) {
    return replies.misfit(@so_far, reason)
  }

  @turns += 1
  var reply = add_writers_line(edit @so_far, @taught, text, @turns)
  if not @so_far.is_finished() {
    operator.take_turn(edit @so_far, edit @rng)
    reply.add("\n\n{replies.his_line(@so_far, @so_far.lines.size - 1)}")
  }

  reply
}

fn Ride.obey(edit self, command: Command) -> Text {
  // A panic would lose the poem. But like any line of his, the one that /again asks for relies on
  // the stock's patterns.
  claim never panics except [operator.try_again]

  match command {
    :meant(request) => @correct(request) catch problem { "{problem}" }
    :senses(names) => replies.senses(@so_far, names)
    :poem => page.draft(@so_far)
    :undo => @undo()
    :again(request) => @send_back(request)
    :help => commands.help
    :quit => @get_off()
    :not_alone(name) => replies.type_it_alone(name)
    :unknown(name) => replies.unknown_command(name)
  }
}

// No other command needs that exception.
pub fn is_obeyed_safely(take riding: Ride, command: Command) -> ProofOnly<Bool> {
  require command is not :again(_)
  claim never panics

  _ = riding.obey(command)
  proof_only(true)
}

fn Ride.get_off(edit self) -> Text {
  @is_over = true
  replies.goodbye
}

fn Ride.undo(edit self) -> Text {
  if @so_far.lines.is_empty() { return replies.nothing_to_undo }
  @so_far.take_back()
  replies.undone(@so_far)
}

fn Ride.send_back(edit self, request: Str) -> Text {
  claim if commands.which_line(request, (old @so_far).lines.size) is :his(at) {
    operator.is_second_try(old @so_far, @so_far, at)
  } else {
    identical(self, old self)
  }

  match commands.which_line(request, @so_far.lines.size) {
    :his(at) => {
      operator.try_again(edit @so_far, at, edit @rng)
      replies.second_try(@so_far, at)
    }
    :yours(at) => replies.not_his_line(at)
    :no_such_line => replies.no_such_line
    :not_a_number => replies.not_a_line_number
  }
}

fn Ride.correct(edit self, request: Str) -> Text {
  claim never panics

  match correction.understand(@so_far, request) {
    :change(spot, meaning) => {
      @so_far.correct(spot.at, spot.position, meaning)
      line = @so_far.lines[spot.at]
      seat = line.uses[spot.position].seat
      @taught.learn(Lesson { turn: line.turn, text: line.text, seat, meaning })
      replies.corrected(@so_far, spot.at, seat, meaning)
    }
    :list_senses(spots) => replies.senses_to_choose(@so_far, spots)
  }
}

fn add_writers_line(edit so_far: Poem, taught: Memory, text: Str, turn: Size) -> Text {
  require so_far.lines.size < form.line_count and form.author(so_far.lines.size) is :writer
  proved require knows_senses(so_far.words, taught)
  claim so_far.words == (old so_far).words and so_far.lines.size == (old so_far).lines.size + 1
  claim so_far.lines[..so_far.lines.size - 1] == (old so_far).lines
  claim so_far.lines[so_far.lines.size - 1].text == text
  claim so_far.lines[so_far.lines.size - 1].turn == turn
  claim is_guessed(old so_far, taught, so_far.lines[so_far.lines.size - 1])

  at = so_far.lines.size
  var uses = List<Use>(), remarks = List<Text>()
  for seat in form.seats(at) {
    guessed = guess.in_line(so_far.words, taught, seat, text)
    uses.push(Use { seat, meaning: guessed.meaning })
    remarks.push(replies.his_guess(so_far, seat, guessed))
  }

  so_far.add(Line { text, uses, turn }) catch _ { panic("the line was found to fit") }
  remarks.join("\n")
}

spec fn knows_senses(words: SixWords, taught: Memory) -> Bool {
  every lesson in taught.lessons {
    poem.is_known(words, Use { seat: lesson.seat, meaning: lesson.meaning })
  }
}

// Whether a text could be the poem's next line.
spec fn is_next_line(so_far: Poem, text: Str) -> Bool {
  not text.is_empty()
    and not text.starts_with("/")
    and so_far.lines.size < form.line_count
    and poem.misfit(so_far.words, so_far.lines.size, text) is none
}

// Whether the line that comes after this poem has the guessed sense for each of its end words.
spec fn is_guessed(before: Poem, taught: Memory, line: Line) -> Bool {
  before.lines.size < form.line_count
    and line.uses.map(use => use.seat) == form.seats(before.lines.size)
    and every use in line.uses {
      not use.is_corrected
        and use.meaning == guess.in_line(before.words, taught, use.seat, line.text).meaning
    }
}

// What follows /meant, or none if the text isn't that command.
spec fn meant_request(text: Str) -> Str? {
  (name, rest) = text.cut(' ')
  if name.lower_ascii() == "/meant" { rest else "" } else { none }
}

// The same for /again.
spec fn again_request(text: Str) -> Str? {
  (name, rest) = text.cut(' ')
  if name.lower_ascii() == "/again" { rest else "" } else { none }
}
