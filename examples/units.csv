code,quantity,unit,exponent
FB 02,reactive energy,kVARh,0
