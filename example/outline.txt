README.md
getting-started/
  setup/install.md
  misc/tutorial-v2.md -> first-steps.md
reference/
  misc/api.md
