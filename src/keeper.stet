// Keeps the file in use up to date. No other module opens a file.
import io
import printf
import system
import tasks
import unicode
import ./prompts
import ./ride { Ride }
import ./ride_file

// How long to wait for another terminal that's saving the same file. It may have been suspended.
const patience = 5s

type FileInUse {
  name: Text,
  saved: List<u8>,            // What this ride last put in the file.
  unsaved: List<u8>? = none,  // The ride as it stands, if its latest change couldn't be saved.
}

pub type Keeper { file: FileInUse? }

type NameTaken {}
type ChangedByOthers {}

pub fn Keeper.new() -> Keeper { Keeper { file: none } }

pub fn Keeper.has_file(self) -> Bool { @file is not none }

// Reads a saved ride. The keeper has that file in use.
pub fn open(name: Str) -> (Ride, Keeper) {
  claim never uses files except [files.read]

  contents = read_file(name)
  riding = ride_file.decode(contents)
  (riding, Keeper { file: FileInUse { name, saved: contents } })
}

// Answers /save.
pub fn Keeper.save(edit self, name: Str, riding: Ride) -> Text {
  // A panic would lose the poem.
  claim never panics

  if name.is_empty() {
    file = @file else return "No file is in use. {prompts.reminder}"
    warning = if file.unsaved is none { "" } else { ", but it isn't up to date" }
    return "The file in use is {shown(file.name)}{warning}."
  }

  @try_to_save(name, ride_file.encode(riding)) else "Saved in {name}. I'll keep it up to date."
}

// Saves the ride if it has changed. Returns what to say if that fails.
pub fn Keeper.catch_up(edit self, riding: Ride) -> Text? {
  claim never panics

  edit file = @file else return none
  contents = ride_file.encode(riding)
  if contents == (file.unsaved else file.saved) { return none }
  file.unsaved = contents
  @try_to_save(copy file.name, contents)
}

// As the writer leaves, saves the ride unless the file in use already has all of it. Returns his
// last line, if he has one: why that failed, or how to go on.
pub fn Keeper.save_on_leaving(edit self, riding: Ride) -> Text? {
  claim never panics

  // He has found the whole ride in the file, or has put it there, or says that he couldn't.
  claim if old @file is some(file) {
    whole = ride_file.encode(riding)
    is_holding(file.name, whole) returned true
      or Keeper.write(_, file.name, whole) returned _
      or (result is some(line) and line.starts_with("Not saved: "))
  }

  FileInUse { name, unsaved, .. } = try copy @file
  contents = ride_file.encode(riding)

  // The file may have been removed or changed since the last save.
  is_saved = unsaved is none and tasks.uncanceled(forever, () => is_holding(name, contents))
  if not is_saved and @try_to_save(name, contents) is some(warning) { return warning }
  if riding.so_far.is_finished() { return none }
  "To go on, start me with --resume {for_shell(shown(name))}"
}

// Returns what to say if it fails. Ctrl-C doesn't cut a save short.
fn Keeper.try_to_save(edit self, name: Str, contents: [u8]) -> Text? {
  tasks.uncanceled(forever, () => @write(name, contents)) catch e {
    reason: Text = match e {
      NameTaken(_) => "the name {name} is taken. Type /save and another."
      ChangedByOthers(_) => "something else has changed {shown(name)}, so I've left it alone. "
        + "Type /save and another name."
      io.Error(failure) => "{failure.unquoted()}."
    }

    return "Not saved: {reason}"
  }

  none
}

fn Keeper.write(edit self, name: Str, contents: [u8]) {
  claim if succeeds {
    @file is some(file) and file.name == name and file.saved == contents and file.unsaved is none
  }

  claim if fails {
    @file?.name == (old @file)?.name or (fails ChangedByOthers and @file is none)
  }

  claim if old @file is none { io.update never called }
  claim never uses files except [io.save_new, io.update, files.read]

  if @file?.name == name {
    @replace(name, contents)
  } else {
    io.save_new(path_of(name), contents, wait: patience) catch io.Error { reason: :exists, .. } {
      if not @is_in_use(name) { fail NameTaken {} }
      @replace(name, contents)
    }
  }

  @file = FileInUse { name, saved: contents }
}

// The file in use has other names too, such as ./ride for ride.
fn Keeper.is_in_use(self, name: Str) -> Bool {
  @file is some(file) and io.is_same_file(path_of(file.name), path_of(name))
}

// Writes over the file in use, by one of its names, unless something else has changed it.
fn Keeper.replace(edit self, name: Str, contents: [u8]) {
  edit file = @file else panic("a file is in use")
  var has_begun = false
  io.update(path_of(name), wait: patience, found => {
    if found is some(other) and other != file.saved { fail ChangedByOthers {} }
    has_begun = true
    copy contents
  }) catch e {
    if e is io.Error(failure) and failure.reason is not :is_folder | :not_file {
      // A save that fails at its last sync is already in place, and mustn't be taken for another's.
      if has_begun and is_holding(name, contents) { file.saved = contents }
      fail failure
    }

    @file = none
    fail ChangedByOthers {}
  }
}

// Whether a file can be read, and has just these bytes.
fn is_holding(name: Str, contents: [u8]) -> Bool {
  found = read_file(name) catch _ { return false }
  found == contents
}

// A pipe or a device is refused, since reading it might never end.
fn read_file(name: Str) -> List<u8> {
  path = path_of(name)
  if io.stat(path) is some(found) and found.kind is not :file | :folder {
    fail io.error(path, :not_file)
  }

  io.read(path)
}

// The writer chooses the file, wherever it is.
fn path_of(name: Str) -> Path { system.any_path(name) }

// A name from the command line may have control characters in it.
fn shown(name: Str) -> Text { printf.replace_control_chars(name) }

// shlex.quote would quote "café", and not "a+b".
fn for_shell(name: Str) -> Text {
  is_plain = name.char_list()
    .all(c => unicode.is_letter(c) or unicode.is_digit(c) or c is '.' | '_' | '/' | '-')
  if is_plain { name } else { "'" + name.replace("'", `'\''`) + "'" }
}
