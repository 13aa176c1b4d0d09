[
  [479, 600], [480, 600],
  [525, 480], [526, 320],
  [620, 400], [621, 320],
  [740, 360], [741, 500],
  [1100, 700], [1101, 700],
  [1279, 700], [1280, 800]
]
