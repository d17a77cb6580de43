# Juggling Beat by Beat

A terminal toy that steps through juggling patterns written as digits.
