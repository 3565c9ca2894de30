// Choosing a file in the book's folder, from a list that narrows as its path is typed.
import ./folder { Folder }

pub data Picker {
  typed: Text,
  listed_for: Text? = none,  // what had been typed when the choices were listed
  choices: List<Text> = [],
  selected: Size = 0,
  problem: Text = "",
}

// Starts in the folder of a file, with that file selected. Enter alone never chooses another.
pub fn Picker.new(folder: Folder, file: Str) -> Picker {
  var picker = Picker { typed: file[..file.find_last('/').map(slash => slash + 1) else 0] }
  picker.refresh(folder)
  if file.is_empty() { return picker }

  // A hidden file is only listed once its name is typed.
  if not picker.choices.has(file) {
    picker.typed = file
    picker.refresh(folder)
  }

  if picker.choices.find(file) is some(at) { picker.selected = at } else { picker.choices.clear() }
  picker
}

pub fn Picker.refresh(edit self, folder: Folder) {
  if @listed_for == @typed { return }

  (@listed_for, @selected, @problem) = (@typed, 0, "No file here has such a name.")
  @choices = folder.complete(@typed) catch e {
    @problem = "Can't look there: {e}"
    []
  }
}

// Returns the selected file, or goes into the selected folder.
pub fn Picker.choose(edit self, folder: Folder) -> Text? {
  @refresh(folder)
  choice = try @choices.get(@selected)
  if not (choice.ends_with("/") or folder.is_folder(choice)) { return choice }

  @typed = "{choice.trim_suffix("/")}/"
  @refresh(folder)
  none
}
