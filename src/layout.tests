expect wrap("  why 2    explains", 20) == ["  why 2    explains"]

expect wrap("  Around you: a palace and a camel.", 20)
  == ["  Around you: a", "    palace and a", "    camel."]

expect wrap("    a palace", 3) == ["    a", "      palace"]
