0.048 0.045 1.198 1.336 1.482 1.501 1.481 1.403 1.313 1.351 0.044 0.046
0.045 0.046 1.055 0.468 0.612 0.604 0.601 0.295 0.299 0.292 0.078 0.076
0.045 0.046 0.812 0.399 0.455 0.446 0.469 1.649 1.632 1.595 0.109 0.107
0.044 0.045 0.483 0.714 0.522 0.521 0.503 1.611 1.557 1.604 0.170 0.173
0.042 0.045 1.502 0.300 1.122 1.098 1.153 0.698 0.680 0.659 0.305 0.287
0.044 0.044 0.542 1.655 1.115 1.091 1.124 1.092 1.090 1.069 0.544 0.531
0.044 1.911 1.101 0.995 0.509 0.518 0.481 1.252 1.218 1.310 1.079 1.032
0.044 1.854 1.346 0.568 0.564 0.554 0.533 0.810 0.806 0.804 2.069 2.047
