{"request":{"stock":{"strength":0.1,"weight":500000},"bench":{"step":1000,"minimum":20000,"vial_volume":10000,"density":790},"tolerance":100,"targets":[{"id":1,"strength":0.00001,"amount":5000000}]},"vials":[{"source":"stock","purpose":{"intermediate":0.001},"dose":20000,"solvent":1980000,"lost":0},{"source":{"vial":0},"purpose":{"sample":1},"dose":59000,"solvent":5841000,"lost":0}],"done":3,"taken_back":{"before":{"request":{"stock":{"strength":0.1,"weight":500000},"bench":{"step":1000,"minimum":20000,"vial_volume":10000,"density":790},"tolerance":100,"targets":[{"id":1,"strength":0.00001,"amount":5000000},{"id":2,"strength":0.000001,"amount":5000000}]},"vials":[{"source":"stock","purpose":{"intermediate":0.001},"dose":20000,"solvent":1980000,"lost":0},{"source":{"vial":0},"purpose":{"sample":1},"dose":59000,"solvent":5841000,"lost":0},{"source":{"vial":1},"purpose":{"sample":2},"dose":525000,"solvent":4725000,"lost":0}],"done":5},"end":5}}
