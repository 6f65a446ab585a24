// The objects in a parcel. They have a space of their own, which no heap's marks or variables know.

import ./layout { Address }
import ./space { Space }

// `size` is the total of the objects that the messages reach.
pub data Cargo { space: Space, messages: List<Address>, size: Size }
