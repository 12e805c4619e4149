pub fn holders(keys: NameKeys) -> Set<Text> { Set.of(keys.by_name.keys()) }
