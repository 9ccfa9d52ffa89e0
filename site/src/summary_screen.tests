test ranges {
  []                     => []
  [4]                    => ["4"]
  [1, 2]                 => ["1", "2"]
  [1, 2, 3]              => ["1–3"]
  [1, 3, 4, 5, 6, 8, 9]  => ["1", "3–6", "8", "9"]
  [1, 2, 3, 98, 99, 100] => ["1–3", "98–100"]
}
