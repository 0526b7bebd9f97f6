// Why a request is refused. The client is sent `ERR` and the case's name.
pub type Refusal =
  | bad_request     // The line isn't a request. This one also closes the connection.
  | missing         // No scan has that name.
  | no_good_copy    // No disk that answers has all of the confirmed bytes.
  | too_few_disks   // Fewer than the required number of disks are working.
  | catalog_failed  // The scan's record couldn't be saved.
  | busy            // The server is shutting down, or has no room for another client.
