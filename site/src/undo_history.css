.history { --gap: 0 }
