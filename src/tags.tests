expect width(Marks {}) == 0.0

// At the pages' size of type, "known: " is about 42 pixels wide, and this letter about 9.
expect width(Marks { notes: ["Ω".repeat(20)] }) >= 42.0 + 20.0 * 9.0
