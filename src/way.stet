// The ways that a send can go. It takes the first that the receiver has room for.

pub type Way =
  // Each page that the variables reach stays, and the message's objects on it are copied. The
  // message's other pages change owner.
  | mixed_pages_stay
  // The whole message is copied, and no page changes owner.
  | packed_copy
