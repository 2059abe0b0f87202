{
  "characters": ["3041-3096", "57CE", "7530", "FA11", "20BB7"],
  "variants": ["845B E0100", "8FBB E0100"],
  "features": ["ruby"]
}
