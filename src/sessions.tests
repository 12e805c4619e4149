pub fn kept_count(sessions: Sessions) -> Int { sessions.current.size() + sessions.replaced.size() }
