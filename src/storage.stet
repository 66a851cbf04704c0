// The folder that holds one request, and its requisition.
import io
import ./request { Request }

pub const request_file = "request.json"
pub const requisition_file = "requisition.txt"

// `saved` is the request that the folder holds, if that's known.
pub type Storage { folder: Path, pub readonly saved: Request? }

pub fn Storage.open(folder: Path) -> Storage {
  bytes = io.read("{folder}/{request_file}") catch io.Error { reason: :missing, .. } {
    return Storage { folder, saved: none }
  }

  Storage { folder, saved: Request.from_json(bytes) }
}

pub fn Storage.save_changes(edit self, request: Request) {
  if @saved == request { return }

  // A save that fails may still have replaced the file.
  @saved = none
  io.save("{@folder}/{request_file}", request.to_json())
  @saved = request
}

pub fn Storage.read_requisition(self) -> Text? {
  bytes = io.read("{@folder}/{requisition_file}") catch io.Error { reason: :missing, .. } {
    return none
  }

  bytes.utf8_lossy()
}

pub fn Storage.write_requisition(self, text: Str) { io.save("{@folder}/{requisition_file}", text) }
