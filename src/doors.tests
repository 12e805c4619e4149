pub fn holders(doors: Doors) -> Set<Text> { Set.of(doors.by_name.keys()) }
