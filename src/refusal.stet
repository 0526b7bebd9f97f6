// Why a request is refused. The client is sent `ERR` and the case's name.
pub type Refusal =
  | bad_request     // The line isn't a request. This one also closes the connection.
  | missing         // There's no such scan, or no such disk.
  | not_open        // The connection has no scan open.
  | wrong_offset    // The piece doesn't start at the confirmed length, or the part starts past it.
  | wrong_checksum  // The piece was damaged on its way, or belongs to another scan.
  | finished        // The scan can't be added to.
  | moved           // The scan has grown since this connection last heard of it.
  | no_good_copy    // No disk that answers has all of the confirmed bytes.
  | too_few_disks   // Fewer than the required number of disks are working and in service.
  | unsteady_disks  // Copies kept failing or changing while they were being copied.
  | catalog_failed  // A change to the catalog couldn't be saved, or may not have been.
  | busy            // The server is shutting down, or has no room for another client.
  | drills_off      // The server wasn't started with --drills.
  | drill_failed    // The log says why.
  | unchecked       // The patrol hasn't completed a round since the server started.

// Whether one more disk might have made the difference.
pub fn Refusal.is_for_want_of_disks(self) -> Bool { self is :no_good_copy | :too_few_disks }
