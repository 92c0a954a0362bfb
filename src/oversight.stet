// Whether anyone is there to check the notes on a scene, so that the page promises only what's
// true.
