# After the Power Cut

Surveys a field crew's folders for the scars of sudden power loss. SPEC.md has the brief.
