.choices { --gap: .25rem; margin-top: .35rem }
