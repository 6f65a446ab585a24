// Sends linked data from one worker's heap to another's, by handing over the pages that the sender
// no longer needs and copying only the rest.

pub module
