// The ways that a send can go. It takes the first that the receiver has room for.
//
// A page is mixed if both the variables and the message reach something on it, and lopsided if the
// variables reach fewer bytes there than the message does. A shared object counts on both sides.

pub type Way =
  // The sender's objects are moved off each lopsided page, and it changes owner. Every other page
  // goes as it does in the next way.
  | smaller_side_moves
  // Each page that the variables reach stays, and the message's objects on it are copied. The
  // message's other pages change owner.
  | mixed_pages_stay
  // The whole message is copied, and no page changes owner.
  | packed_copy
