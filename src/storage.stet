// The folder that holds one request, and its requisition.
import file_changes { Snapshot }
import io
import ./request { Request }

pub const request_file = "request.json"
pub const requisition_file = "requisition.txt"

pub type Storage {
  folder: Path,
  // The request that the folder held when it was last read or saved, if that's known.
  pub readonly saved: Request?,
  // The contents that this form last read or saved, and any that it has tried to save since, as a
  // save that fails may still have replaced the file. Anything else in the file is somebody else's.
  own_contents: List<List<u8>>,
}

pub type SaveFailure = changed_outside | unreadable(io.Error) | unwritable(io.Error)

pub fn SaveFailure.reason(self) -> Text {
  match self {
    :changed_outside => "{request_file} was changed outside this form"
    :unreadable(error) | :unwritable(error) => error.unquoted()
  }
}

fn request_path(folder: Path) -> Path { "{folder}/{request_file}" }

pub fn Storage.open(folder: Path) -> Storage {
  claim if succeeds {
    every own in result.own_contents {
      any io.read(_, _) returned bytes { own == bytes }
    }
  }

  bytes = io.read(request_path(folder)) catch io.Error { reason: :missing, .. } {
    return Storage { folder, saved: none, own_contents: [] }
  }

  Storage { folder, saved: Request.from_json(bytes), own_contents: [bytes] }
}

// Makes sure that the folder holds this request. It reads the file even if the request is the same.
pub fn Storage.save(edit self, request: Request) {
  claim if succeeds { @saved == request } else { @saved is none }

  // A request is only taken for saved once it has been written to its file, or found still there.
  claim if succeeds {
    (any Snapshot.replace_if_unchanged(_, path, bytes, _) returned _ {
      path == request_path(@folder) and bytes == request.to_json().bytes
    })
      or (old @saved == request and any file_changes.snapshot(path, _) returned seen {
        path == request_path(@folder) and seen.bytes is some(held) and (old @own_contents).has(held)
      })
  }

  // It never saves over entries that this form hasn't read or made.
  claim before Snapshot.replace_if_unchanged(seen, _, _, _) {
    if seen.bytes is some(held) { (old @own_contents).has(held) }
  }

  claim every own in @own_contents {
    (old @own_contents).has(own) or own == request.to_json().bytes
  }

  claim never uses files except [file_changes.snapshot, Snapshot.replace_if_unchanged]

  // `saved` is emptied first, and only set again on success. After any failure below, the form
  // can't vouch for what the file holds, so the next save writes it even if the request is the old
  // one.
  was_saved = @saved.take() == request
  found = file_changes.snapshot(request_path(@folder)) catch e { fail SaveFailure.unreadable(e) }
  if found.bytes is some(held) and not @own_contents.has(held) { fail SaveFailure.changed_outside }

  if not was_saved or found.bytes is none {
    contents = request.to_json().into_bytes()
    @own_contents.push_unique(contents)
    found.replace_if_unchanged(request_path(@folder), contents) catch e {
      fail if e.reason is :changed {
        SaveFailure.changed_outside
      } else {
        SaveFailure.unwritable(e)
      }
    }

    @own_contents = [contents]
  }

  @saved = request
}

pub fn Storage.read_requisition(self) -> Text? {
  bytes = io.read("{@folder}/{requisition_file}") catch io.Error { reason: :missing, .. } {
    return none
  }

  bytes.utf8_lossy()
}

pub fn Storage.write_requisition(self, text: Str) { io.save("{@folder}/{requisition_file}", text) }
