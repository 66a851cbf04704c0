// The folder that holds one request, and its requisition.
import io
import ./request { Request }

pub const request_file = "request.json"
pub const requisition_file = "requisition.txt"

// `saved` is the request that the folder holds, if that's known.
pub type Storage { folder: Path, pub readonly saved: Request? }

fn request_path(folder: Path) -> Path { "{folder}/{request_file}" }

pub fn Storage.open(folder: Path) -> Storage {
  bytes = io.read(request_path(folder)) catch io.Error { reason: :missing, .. } {
    return Storage { folder, saved: none }
  }

  Storage { folder, saved: Request.from_json(bytes) }
}

pub fn Storage.save_changes(edit self, request: Request) {
  claim if succeeds { @saved == request } else { @saved is none }

  // A request is only taken for saved once it has been written to its file.
  claim if succeeds and old @saved != request {
    any io.save(path, bytes, _) returned _ {
      path == request_path(@folder) and bytes == request.to_json().bytes
    }
  }

  if @saved == request { return }

  // A save that fails may still have replaced the file.
  @saved = none
  io.save(request_path(@folder), request.to_json())
  @saved = request
}

pub fn Storage.read_requisition(self) -> Text? {
  bytes = io.read("{@folder}/{requisition_file}") catch io.Error { reason: :missing, .. } {
    return none
  }

  bytes.utf8_lossy()
}

pub fn Storage.write_requisition(self, text: Str) { io.save("{@folder}/{requisition_file}", text) }
