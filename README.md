# Lounges

A chat server that divides a crowded lounge along its conversations, and joins quiet lounges together.
