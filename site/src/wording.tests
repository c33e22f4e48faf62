expect [3, 0, -12].map(signed) == ["+3", "0", "−12"]
expect [0, 25, -25, -180].map(aim_text) == ["astern", "25° starboard", "25° port", "over the bow"]
expect [1.0, -0.5, 0.02].map(speed_text) == ["1.9 knots ahead", "1.0 knots astern", "Becalmed"]
expect [0, 423, 599, 1250].map(clock_text) == ["0:00.0", "0:42.3", "0:59.9", "2:05.0"]
expect [5999, 6000].map(clock_text) == ["9:59.9", "10:00.0"]
expect bearing_text(Vector(3.0, 4.0)) == "5 m to starboard"
expect bearing_text(Vector(-3.0, -4.0)) == "5 m to port"
expect bearing_text(Vector(9.0, -1.0)) == "9 m ahead"
expect bearing_text(Vector(-9.0, 1.0)) == "9 m astern"
