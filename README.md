# Remote Qubit Workbench

A small quantum simulator that hands out qubits as remote handles, over TCP.
