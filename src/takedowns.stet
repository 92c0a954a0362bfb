// Taking down an unkind scene, and putting one back.
