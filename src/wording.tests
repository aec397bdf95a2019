expect signed("-0.0") == "0.0" and signed("-0.1") == "-0.1" and signed("0.1") == "+0.1"
