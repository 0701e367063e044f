pub fn has_all_instructions(screen: Str) -> Bool {
  instructions.all(line => screen.contains(line))
    or brief_instructions.all(line => screen.contains(line))
}
