2.047 2.069 0.804 0.806 0.810 0.533 0.554 0.564 0.568 1.346 1.854 0.044
1.032 1.079 1.310 1.218 1.252 0.481 0.518 0.509 0.995 1.101 1.911 0.044
0.531 0.051 1.069 1.090 1.092 1.124 1.091 1.115 1.655 0.542 0.044 0.044
0.287 0.305 0.659 0.680 0.698 1.153 2.960 1.122 0.300 1.502 0.045 0.042
0.173 0.170 1.604 1.557 1.611 0.503 0.521 0.522 0.714 0.483 0.045 0.044
0.107 0.109 1.595 1.632 1.649 0.469 0.446 0.455 0.399 0.812 0.046 0.045
0.076 0.078 0.292 0.299 0.295 0.601 0.604 0.612 0.468 1.055 0.046 0.045
0.046 0.044 1.351 1.313 1.403 1.481 1.501 1.482 1.336 1.198 0.045 0.048
