{
  "private_fields": ["password", "token"],
  "sources": [
    {"name": "api", "folder": "example", "file": "services.log", "rules": {"tag": "api | "}},
    {
      "name": "db",
      "folder": "example",
      "file": "services.log",
      "rules": {"tag": "db  | ", "starts": ["%d%d:%d%d"]}
    }
  ]
}
