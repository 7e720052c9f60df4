# When Corrections Arrive

An HTTP service that follows the scheduled copies between government registers. It predicts when a
corrected field reaches each agency, and where old values could return.
