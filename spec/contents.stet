// What removing or resizing a record keeps, for claims.

import ../link { RecordId }
import ../record { Shape }

// All that a caller can read of a record.
pub spec data Contents { data: List<u8>, targets: List<RecordId?> }

// The same record in another shape. With no shape, nothing is left of it.
pub spec fn Contents.reshaped(self, shape: Shape?) -> Contents? {
  new = try shape
  Contents {
    data: resized(@data, new.data_size, 0),
    targets: resized(@targets, new.link_count, none),
  }
}

// As many of the first items as fit, and then blanks.
pub spec fn resized<T: Exact>(items: [T], size: u32, blank: T) -> [T] {
  opaque

  claim result.size == size
  claim every n, item in result {
    item == if n < items.size { items[n] } else { blank }
  }

  claim if size == items.size { result == items }

  range_list(0, size).map(n => if n < items.size { items[n] } else { blank })
}
