// Returns the problem with the sender's and the receiver's rows, under the default terms.
fn problem_in(sender: Lines, receiver: Lines = []) -> Problem? {
  _ = parse(Terms {}, Written { sender, receiver }) catch mistake { return mistake.problem }
  none
}

test "a table is read, and the two sides share only their note types" {
  design = parse(
    Terms {},
    Written {
      sender: ["idle | start | send data with 2, set retry 3 | wait", "*|get ack|stop retry|"],
      receiver: ["idle | get data | deliver, send ack | done", "done | ring retry | | idle"],
    },
  )

  expect design.note_types == ["data", "ack"]
  expect design.sender.states == ["idle", "wait"] and design.receiver.states == ["idle", "done"]
  expect design.sender.rows.get((some(0), :start))
    == Row { number: 1, actions: [:send(0, 2), :set(0, 3)], next: 1 }
  expect design.sender.rows.get((none, :get(1)))
    == Row { number: 2, actions: [:stop(0)], next: none }
  expect design.receiver.rows.get((some(1), :ring(0))) == Row { number: 2, actions: [], next: 0 }
}

test "a mistake says where it is" {
  written = Written { sender: [], receiver: ["idle | start | |", "idle | start | send a |"] }
  expect parse(Terms {}, written) fails Mistake { side: :receiver, line: 1, problem: :same_cue }
}

test "a row that isn't in the language is refused" {
  expect problem_in([each("", "idle | start | ", "idle | start | | |")]) == :bad_cells
  expect problem_in([each(" | start | |", "é | start | |", "idle | start | | *")]) == :bad_name
  expect problem_in(["idle | get | |"]) == :bad_cue
  expect problem_in(["idle | start | send a, |"]) == :bad_action
  expect problem_in(["idle | start | set t {each("0", "301", "soon")} |"]) == :bad_ticks
}

test "parcels start with the sender, and end with the receiver" {
  expect problem_in(["idle | start | send a with {each("0", "4", "it")} |"]) == :no_such_parcel
  expect problem_in([], ["idle | start | send a with 1 |"]) == :receiver_has_no_parcels
  expect problem_in(["idle | get a | deliver |"]) == :misplaced_deliver
  expect problem_in([], ["idle | {each("start", "ring t")} | deliver |"]) == :misplaced_deliver
}

test "a design is as small as the challenge says" {
  two_notes: Lines = ["idle | get a | send b |"]
  expect problem_in(two_notes, ["idle | get c | send d, send a |"]) is none
  expect problem_in(two_notes, ["idle | get c | send d, send e |"]) == :too_many_note_types

  expect problem_in(["idle | ring t | |"], ["idle | ring u | |"]) is none
  expect problem_in(["idle | ring t | stop u |"]) == :too_many_timers

  // "idle" is the eighth state.
  expect problem_in(List.filled_by(7, i => "s{i} | start | |")) is none
  expect problem_in(List.filled_by(8, i => "s{i} | start | |")) == :too_many_states

  expect problem_in(["idle | start | {"send a,".repeat(7)} send a |"]) is none
  expect problem_in(["idle | start | {"send a,".repeat(8)} send a |"]) == :too_many_actions
}

test "no text makes the parser panic" (cells: [Text; 4]) {
  _ = problem_in([cells.join("|").first_bytes(200)])
}
