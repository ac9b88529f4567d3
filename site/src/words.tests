test properties {
  :goat => "If the goat is pushed or frightened, it charges, and gives a push up to 3 spots away. It stays wherever it ends up."
  :drum => "If the drum is bounced on, it booms, and gives a fright up to 4 spots away. It never leaves its spot."
}
