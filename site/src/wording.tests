expect [3, 0, -12].map(signed) == ["+3", "0", "−12"]
expect [0, 25, -25, -180].map(aim_text) == ["astern", "25° starboard", "25° port", "over the bow"]
