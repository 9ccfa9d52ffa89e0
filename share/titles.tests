test title_key {
  " Set the\nPORT " => "set the port"
  "3. 12. Start"    => "start"
  "1) Start"        => "1) start"
  "Use C #"         => "use c"
  "Use C#"          => "use c#"
}

expect as_heading(2, "1. Use C #") == "2. 1. Use C # #"
