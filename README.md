# Bottles in the Wake

A message-in-a-bottle game for ships' crews, as an HTTP service. SPEC.md describes it.
