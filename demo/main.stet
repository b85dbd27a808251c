// Two uses of the package: an editor's text, measured by length, and a scheduler's queue, measured
// by priority.

import fingertree { FingerTree, Measure }

data ByLength {}

const by_length = ByLength {}

ByLength is Measure {
  Item = Text
  Summary = Int

  fn identity(self) -> Int { 0 }
  fn of(self, piece: Text) -> Int { piece.size }
  fn combine(self, left: Int, right: Int) -> Int { left + right }
}

// A document is a sequence of pieces of text.
type Document = FingerTree<ByLength>

// Inserts text at a byte offset. It returns none if that's past the end, or inside a character.
fn inserted(take document: Document, offset: Size, text: Str) -> Document? {
  if offset == document.summary(by_length) { return document.push_back(text, by_length) }

  (piece, start) = try document.find(by_length, length => length > offset)
  at = offset - start
  (head, tail) = (try piece.slice(0, at), try piece.slice(at, piece.size))
  if head.is_empty() {
    return document.insert(text, by_length, length => length > offset)
  }

  (try document.replace(head + text + tail, by_length, length => length > offset)).1
}

// Prints the piece that has this offset in it, and the pieces on either side.
fn show_around(document: Document, offset: Size) {
  var ahead = document.iter_from(by_length, length => length > offset)
  var behind = document.iter_back_from(by_length, length => length > offset)
  Console.print(
    "At {offset}: {behind.next() else ""}[{ahead.next() else ""}]{ahead.next() else ""}"
  )
}

fn edit_a_document() {
  draft = Document.of(["The fox ", "jumps over ", "the dog."], by_length)
  edited = inserted(draft, 23, "lazy ") else panic("the offset is in the text")
  Console.print(edited.to_list().join(""))
  Console.print("Undo: {draft.to_list().join("")}")  // Keeping a version is all that undo takes.
  show_around(edited, 10)
}

data Job { name: Text, priority: u8 }
data ByPriority {}

const by_priority = ByPriority {}

ByPriority is Measure {
  Item = Job
  Summary = u8

  fn identity(self) -> u8 { 0 }
  fn of(self, job: Job) -> u8 { job.priority }
  fn combine(self, left: u8, right: u8) -> u8 { max(left, right) }
}

type Queue = FingerTree<ByPriority>

// Takes out the most urgent job. Of those that tie, it takes the one that has waited longest.
fn most_urgent(take queue: Queue) -> (Job, Queue)? {
  highest = queue.summary(by_priority)
  queue.remove(by_priority, priority => priority >= highest)
}

fn run_jobs() {
  var queue = Queue()
    .push_back(Job { name: "rotate logs", priority: 0 }, by_priority)
    .push_back(Job { name: "send invoices", priority: 5 }, by_priority)
    .push_back(Job { name: "restart the database", priority: 9 }, by_priority)
    .push_back(Job { name: "send reminders", priority: 5 }, by_priority)

  newest_first = queue.iter_back().map(job => copy job.name)
  Console.print("Newest first: {newest_first.join(", ")}")

  // These jobs run from the first that has any priority, up to the first emergency.
  highest = queue.summary_between(by_priority, priority => priority > 0, priority => priority >= 9)
  Console.print("Highest priority before the emergency: {highest}")

  while most_urgent(queue) is some((job, rest)) {
    Console.print("Priority {job.priority}: {job.name}")
    queue = rest
  }
}

fn main() {
  edit_a_document()
  run_jobs()
}
