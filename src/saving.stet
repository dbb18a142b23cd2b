// Names pages and saves them in a folder.
import cli
import io

pub type WouldOverwriteLesson {}

// Each kind of page has its own names, so that both can share a folder.
pub table PageKind | prefix: Str {
  study            | "page-"
  practice         | "practice-"
}

fn PageKind.page_name(self, number: Int) -> Text { "{@prefix}{number.zero_pad(3)}.svg" }

// Returns none unless a page of this kind could have been saved as `name`.
fn PageKind.page_number(self, name: Str) -> Int? {
  number = try name.trim_prefix(@prefix).trim_suffix(".svg").parse_digits(10)
  if @page_name(number) == name { number } else { none }
}

pub fn save_pages(files: [Text], kind: PageKind, folder: Path, lesson_file: cli.File?) {
  if lesson_file is some(file) {
    for number in 1..=files.size {
      if io.is_same_file(file.path(), "{folder}/{kind.page_name(number)}") {
        fail WouldOverwriteLesson {}
      }
    }
  }

  io.make_folders(folder)
  for index, svg in files { io.save("{folder}/{kind.page_name(index + 1)}", svg) }

  // A later page may belong to another lesson, so it isn't ours to remove.
  numbers = io.list_names(folder).filter_map(name => kind.page_number(name))
  if numbers.filter(number => number > files.size).min() is some(first) {
    next = kind.page_name(first)
    io.print_error("wordparts: warning: the pages from {next} on are left from an earlier run")
  }
}
